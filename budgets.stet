// Gives each class of work a time budget per period.

pub module
