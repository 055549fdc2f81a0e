// The positions that buses report.
import ./geo { Position }

pub data Point { time: Moment, position: Position }
