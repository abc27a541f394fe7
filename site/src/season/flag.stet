// What hangs beside a ladder when it needs attention.
import ./base_camp { BaseCamp }
import ./outlook { Outlook }
import ./report { Marker, Report, Work }

pub type Warning = lost_in(hours: Int) | loose_in(hours: Int) | sagging | off_route

pub data Flag { warning: Warning?, work: Work? }

// Returns none if there's nothing to say.
pub fn Flag.of(marker: Marker, report: Report, base_camp: BaseCamp) -> Flag? {
  :bridged(outlook, is_used) = marker.standing else return none
  is_off_route = not is_used and not report.open_to.is_empty()
  (warning, work) = (warning_of(outlook, is_off_route), report.work_for(marker, base_camp))
  if warning is none and work is none { none } else { Flag { warning, work } }
}

pub fn Flag.is_counting_down(self) -> Bool { @warning is some(:lost_in(_) | :loose_in(_)) }

fn warning_of(outlook: Outlook, is_off_route: Bool) -> Warning? {
  match outlook {
    :loose(hours) => :lost_in(hours)
    _ if outlook.countdown() is some(hours) => :loose_in(hours)
    :resting(_, heaviest, _) if heaviest != :heavy => :sagging
    _ if is_off_route => :off_route
    else => none
  }
}
