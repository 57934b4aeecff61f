// Ranks files by how much her answers speak against them. A file is known here only by its number.
//
// Each point of doubt halves a file's chance. Doubt is always finite, so no file is ever ruled out.

pub type Answer = yes | no | dont_know

// The right answer to a question for one file. It's `either` if she could rightly say both, as when
// the file's names disagree.
pub type Truth = yes | no | either

// The doubt that an answer adds to each file that it contradicts. The range is narrow so that any
// two answers outweigh any one.
pub type Penalty = Int where 3 <= it <= 5

pub type Ranking { pub readonly doubts: List<Int> }

pub fn Ranking.new(take doubts: List<Int>) -> Ranking { Ranking { doubts } }

pub table contradicts(answer: Answer, truth: Truth) -> Bool {
  :yes | :no  => true
  :no  | :yes => true
  _    | _    => false
}

// Whether an answer is all that lies between two lists of doubts.
spec fn is_shifted(
  without: [Int],
  with_it: [Int],
  answer: Answer,
  truths: [Truth],
  penalty: Int,
) -> Bool {
  without.size == truths.size and with_it.size == truths.size and every file, truth in truths {
    with_it[file]
      == without[file] + if (answer, truth) is (:yes, :no) | (:no, :yes) { penalty } else { 0 }
  }
}

// Takes in an answer to a question whose right answer for each file is in `truths`.
pub fn Ranking.hear(edit self, answer: Answer, truths: [Truth], penalty: Penalty) {
  require truths.size == @doubts.size

  claim if answer is :dont_know { identical(self, old self) }

  // No file is dropped. One that the answer is wrong about loses 3 to 5 points, so any two answers
  // outweigh any one, and the others lose nothing.
  claim @doubts.size == (old @doubts).size
  claim every file in 0..truths.size {
    if (answer, truths[file]) is (:yes, :no) | (:no, :yes) {
      3 <= @doubts[file] - (old @doubts)[file] <= 5
    } else {
      @doubts[file] == (old @doubts)[file]
    }
  }

  claim is_shifted(old @doubts, @doubts, answer, truths, penalty)

  for file, truth in truths {
    if contradicts(answer, truth) { @doubts[file] += penalty }
  }
}

// Undoes a call of `hear` that had the same arguments.
pub fn Ranking.take_back(edit self, answer: Answer, truths: [Truth], penalty: Penalty) {
  require truths.size == @doubts.size

  claim is_shifted(@doubts, old @doubts, answer, truths, penalty)

  for file, truth in truths {
    if contradicts(answer, truth) { @doubts[file] -= penalty }
  }
}

// Returns every file's number, likeliest first. A tie goes to the lower number.
pub fn Ranking.order(self) -> List<Int> {
  // However much doubt a file has, it has exactly one place.
  claim is_permutation(result, range_list(0, @doubts.size))
  claim every place in 1..result.size { @doubts[result[place - 1]] <= @doubts[result[place]] }

  var files = List.filled_by(@doubts.size, file => file)
  files.sort_by_int(file => @doubts[file])
  files
}

// Returns each file's chance relative to the likeliest one's, which is 1. These only guide the
// choice of questions, so it does no harm if one rounds to 0.
pub fn Ranking.weights(self) -> List<F64> {
  least = @doubts.min() else return []
  @doubts.map(doubt => F64(0.5).powi(doubt - least))
}
