// What someone has typed is back in its field, or at least quoted, however they leave the screen.
import test_tabs
import server/scenarios { wait }
import ../main { play }
import ../testing/actions { add_code, propose_as }
import ../testing/stations { Station, sample_station }

with scenarios, test_tabs

// `opener` is the button that shows the field, if it needs one.
data Place { path: Text, label: Text, opener: Text? = none }

fn places(station: Station) -> List<Place> {
  add_code(station.chief, "ZZ", "asleep")
  review = "/proposals/{propose_as(station.ann, "GW", "gusty")}"
  [
    Place { path: "/", label: "Remark" },
    Place { path: "/", label: "Flight or note" },
    Place { path: "/propose", label: "Meaning" },
    Place { path: "/propose", label: "Why it's needed" },
    Place { path: review, label: "Reply" },
    Place { path: "/log/{station.ids[0]}", label: "Flight or note", opener: "Correct" },
    Place { path: "/codes/ZZ", label: "Meaning", opener: "Edit" },
    Place { path: "/account", label: "Name" },
    Place { path: "/people", label: "Their name" },
  ]
}

type Way = reload | back | reopen

test "no form loses what has been typed without a word" {
  set_time_limit(2m)
  play(() => {
    station = sample_station()
    way = each(Way.reload, Way.back, Way.reopen)
    for i, place in places(station) {
      var tab = station.chief.open_tab(place.path, browser: "device {i}")
      if place.opener is some(button) { tab.click(button) }
      tab.type(place.label, "UNSAVED")
      wait(2s)
      match way {
        :reload => tab.reload()
        :back => {
          tab.visit("/log")
          tab.back()
        }
        :reopen => {
          tab.close()
          tab = station.chief.open_tab(place.path, browser: "device {i}")
        }
      }

      expect tab.screen().contains("UNSAVED")
    }
  })
}
