import test_tabs { css }
import server/scenarios
import ./account { joined, signed_in }
import ./main { play }

test "a steward sets up a contest, which chemists don't see yet" with scenarios, test_tabs {
  play(() => {
    tab = signed_in("admin").open_tab("/")
    tab.click("New contest")
    tab.type("Name", "Spring Cup")
    tab.type("Material", "Linalool")
    tab.type("Levels", "40")
    tab.click("Create contest")
    expect tab.is_visible("Choose from 2 to 12 levels.")

    tab.type("Levels", "3")
    tab.type("Dilution factor", "10")
    expect tab.texts(css(".dilutions small")) == ["1:100", "1:1,000", "1:10,000"]
    tab.click("Create contest")
    tab.visit("/")
    expect tab.texts(css(".contest h2")) == ["Spring Cup"]
    expect tab.is_visible("3 levels, from 1:100 to 1:10,000")
    expect joined("ann").open_tab("/").is_visible("No contest has opened yet.")
  })
}

test "the page can show the faintest ladder that a steward can choose" with scenarios, test_tabs {
  play(() => {
    tab = signed_in("admin").open_tab("/new-contest")
    tab.type("Levels", "12")
    tab.type("Level 1 is one part in", "1000000")
    tab.type("Dilution factor", "10")
    expect tab.is_visible("1:100 quadrillion")
  })
}
