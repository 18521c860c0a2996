// Helpers that several modules' tests share.
import ./problem { Change, Stop }

pub fn pick(bikes: Change, station: Size) -> Stop { Stop { station, change: bikes } }
pub fn drop(bikes: Change, station: Size) -> Stop { Stop { station, change: -bikes } }
