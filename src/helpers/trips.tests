// The ways to leave a cue's screen and come back to it in the same tab.
import test_tabs { BrowserTab }
import server/scenarios { wait }

pub type Trip = reload | back | link | forward

// The cue's screen sees nothing of `meanwhile` until it's back, unless the trip is a reload.
pub fn go(tab: BrowserTab, trip: Trip, meanwhile: fn(), pause: Duration = 2s) {
  to_cue = "1M1 Main Title"
  if trip is not :reload { tab.click("Harbor Lights") }
  if trip is :forward {
    tab.click(to_cue)
    tab.back()
  }

  meanwhile()
  wait(pause)
  match trip {
    :reload => tab.reload()
    :back => tab.back()
    :link => tab.click(to_cue)
    :forward => tab.forward()
  }

  wait(2s)
}

pub fn go_and_return(tab: BrowserTab, trip: Trip, pause: Duration = 2s) {
  go(tab, trip, () => {}, pause: pause)
}
