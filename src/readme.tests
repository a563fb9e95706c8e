// The example in README.md, step by step.
import test_tabs { css, open_tab, wait }
import server/scenarios { move_clock }
import ./account { sign_in_by_form }
import ./main { play }

test "the README's first report takes an empty server to the strip that it shows"
    with scenarios, test_tabs {
  set_time_limit(120s)
  play(() => {
    tab = open_tab("/")
    tab.click("Sign in or join")
    sign_in_by_form(tab, "admin", "a-password")
    for target in ["Guide", "Start with the usual kinds", "Walks", "Add a walk"] {
      tab.click(target)
    }

    tab.type("The walk's name", "Loop")
    tab.click("Next: its sections")
    for name in ["Ford", "Wood", "Ridge"] {
      tab.type("New section", name)
      tab.type("Kilometers", "2")
      tab.click("Add section")
    }

    tab.click("See its strip")
    expect tab.texts(css(".finding")) == ["Unknown", "Unknown", "Unknown"]
    for target in ["Report your walk", "Ford", "Wood", "Mud met at Wood", "Send report"] {
      tab.click(target)
    }

    expect tab.texts(css(".place")) == ["1 Ford", "2 Wood", "3 Ridge"]
    expect tab.texts(css(".finding")) == ["Clear", "Mud", "Unknown"]
    expect tab.texts(css(".age")) == ["now", "now", "no reports"]

    for (later, wood) in [(96h - 1m, "Mud"), (1m, "Unknown")] {
      move_clock(later)
      wait(5s)  // The page follows the server, and catches up by itself.
      expect tab.texts(css(".finding")) == ["Clear", wood, "Unknown"]
    }
  })
}
