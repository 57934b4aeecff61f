# Help Me Find It

`findit` finds a half-remembered file by asking questions about it.
