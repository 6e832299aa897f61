// The numbers that the server goes by, and that the page explains.

// How far back lists of past classes go.
pub const history_days = 90
