// Forms batches as late as is safe, from a table of processing times and each item's own deadline.

pub module

import ./time_table

pub type TimeTable = time_table.TimeTable
pub type Row = time_table.Row
pub type TableError = time_table.TableError
