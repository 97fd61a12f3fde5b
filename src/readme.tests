// Follows the example in README.md, so change the two together.
import test_tabs { css, open_tab }
import server/scenarios
import ./account { join_by_form }
import ./main { play }

test "a newcomer goes from creating an account to the review" with scenarios, test_tabs {
  play(() => {
    tab = open_tab("/")
    join_by_form(tab, "Ann")
    tab.click("New checklist")
    tab.type("Name", "Print orders")
    tab.type("Maximum length", "5")
    tab.click("Create checklist")
    for text in ["Spelling", "Allergens", "Ink"] {
      tab.click("Add a line")
      tab.type("What to check", text)
      tab.click("Add to the list")
    }

    tab.type("What's about to go out?", "Menus")
    for button in ["Start a run", "Spelling: caught a problem"] { tab.click(button) }
    tab.type("What was wrong?", "Desert for dessert")
    for button in ["Record catch", "Allergens: fine", "Ink: fine", "Complete run"] {
      tab.click(button)
    }

    tab.click("Report a mistake")
    tab.type("What went wrong?", "The nut warning was missing")
    tab.click("Yes, a line covers this")
    tab.type("Which line?", "Allergens")
    for button in ["Report it", "Review"] { tab.click(button) }
    expect tab.texts(css(".stats dd")) == ["1", "1", "1", "3 of 5"]
    expect tab.texts(css(".finding .line-text")) == ["Allergens"]
    expect tab.texts(css(".ranking :is(.line-text, .catches b, .verdict)"))
        .chunks(3)
        .map(row => row.join(" | "))
      == [
        "Spelling | 1 | Catching problems",
        "Allergens | 0 | Ticked, but missed",
        "Ink | 0 | Quiet for 1 of 10",
      ]

    for _ in 0..9 {
      tab.click("Checklist")
      tab.type("What's about to go out?", "Flyers")
      for button in [
        "Start a run", "Spelling: fine", "Allergens: fine", "Ink: fine", "Complete run",
      ] {
        tab.click(button)
      }
    }

    tab.click("Review")
    expect tab.texts(css(".finding :is(.verdict, .line-text)"))
      == ["Ticked, but missed", "Allergens", "Could be retired", "Ink"]
  })
}
