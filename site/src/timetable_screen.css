input[type=search] { flex: 1 1 15rem; max-width: none }
