import test_tabs { css, wait }
import server/scenarios
import ./account { joined }
import ./main { play }
import ./people { invited }
import ./scenery { add_walk, lay_trail }

with scenarios, test_tabs

test "a steward lists a new walk and its sections" {
  play(() => {
    tab = invited("sam", :steward).0.open_tab("/")
    expect tab.is_visible("list its kinds")
    tab.click("Add a walk")
    tab.type("The walk's name", "Loop")
    tab.click("Next: its sections")
    for (name, length) in [("Ford", "1.5"), ("Wood", "2"), ("Nowhere", "0")] {
      tab.type("New section", name)
      tab.type("Kilometers", length)
      tab.click("Add section")
    }

    expect tab.is_visible("Enter a length from 0.1 to 999 km.")
    tab.click("See its strip")
    expect tab.texts(css(".place")) == ["1 Ford", "2 Wood"]
    expect tab.is_visible("3.5 km · 2 of 2 sections unknown")
  })
}

test "a steward renames, moves and takes out sections" {
  play(() => {
    trail = lay_trail()
    tab = trail.steward.open_tab("/walks/{trail.walk}")
    tab.click("Edit walk")
    tab.click("Edit Wood")
    tab.type("Name", "Copse")
    tab.type("Length in km", "0.5")
    tab.click("Save")
    tab.click("Take out Ridge")
    tab.click("Take it out")
    tab.press_in("Move Ford", "space")
    tab.press("arrowdown")
    tab.press("space")
    tab.type("Description", "Mind the geese.")
    tab.click("Save details")
    tab.click("See its strip")
    expect tab.texts(css(".place")) == ["1 Copse", "2 Ford"]
    expect tab.is_visible("Mind the geese.") and tab.is_visible("1.5 km unknown")
  })
}

test "a steward shares a section with another walk, and then removes that walk" {
  play(() => {
    trail = lay_trail()
    tab = trail.steward.open_tab("/walks/{add_walk(trail.steward, "Spur")}/edit")
    tab.type("Or share one that's already listed", "woo")
    tab.click("Wood (in Loop)")
    tab.click("Share section")
    expect tab.is_visible("2.5 km · also in Loop")
    tab.click("Remove this walk")
    tab.click("Remove")
    expect tab.address() == "/" and tab.texts(css("h2")) == ["Loop"]
    expect tab.texts(css(".place")) == ["1 Ford", "2 Wood", "3 Ridge"]
  })
}

test "a hiker isn't offered a way to add or edit a walk" {
  play(() => {
    (trail, tab) = (lay_trail(), joined("ann").open_tab("/"))
    expect not tab.is_visible("Add a walk")
    tab.click("Loop")
    expect not tab.is_visible("Edit walk")
    tab.visit("/walks/{trail.walk}/edit")
    expect tab.texts(css("h1")) == ["You don't have permission to do that."]
  })
}
