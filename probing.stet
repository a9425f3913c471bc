// Runs delay and loss sessions, and hands the statistics of each interval to a handler.

pub module
