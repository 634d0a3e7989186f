import test_tabs { BrowserTab, css, open_tab }
import ../pages {
  confirm_likely, edit_books, edit_field, notes_shown, open_count, open_sample, paste_sheets,
  type_recount,
}

with test_tabs

test "the sample opens, and is still there after a reload" {
  tab = open_sample()
  tab.reload()
  expect tab.texts(css("h1")) == ["30 of 46 lines still to explain"]
}

test "one sheet isn't enough, and the sample can't overwrite it" {
  tab = open_tab("/")
  tab.type("The books", "BOLT,A1,5,1")
  expect tab.is_disabled("Find explanations") and tab.is_disabled("Try a sample storeroom")
  expect tab.is_visible("Both sheets need at least one line that can be read.")
}

test "a column with an unknown heading can be chosen by hand" {
  tab = open_tab("/")
  tab.type("The books", "BOLT,A1,5,1")
  tab.type("The count", "Bin,SKU,Tally\nA1,BOLT,5")
  expect tab.texts(css(".verdict p")) == ["Read 1 line", "Choose a column for: quantity"]
  tab.type("The count, column 3", "Quantity")
  tab.click("Find explanations")
  tab.reload()
  expect tab.texts(css("h1")) == ["0 of 1 line still to explain"]
}

test "an unreadable line is pointed out, and its item is left out" {
  tab = open_tab("/")
  tab.type("The books", "BOLT,A1,5,1\nNUT,A1,5,1")
  tab.type("The count", "BOLT,A1,4\n\nNUT,A1,lots")
  expect tab.texts(css(".problems li")) == ["Line 3, NUT: “lots” isn't a whole number."]
  tab.click("Find explanations")
  expect tab.has_text(css(".alert"), "1 pasted line couldn't be read.")
  expect tab.texts(css("h1")) == ["1 of 1 line still to explain"]
}

test "a line whose item can't be told isn't said to leave the figures alone" {
  tab = open_tab("/")
  tab.paste("The books", "BOLT,A1,5,1\nNUT,A2,6,1")
  (row, is_told) = each(
    ("Bolt,,A1,5", false),
    (`Bolt,",A1,5`, false),
    ("Bolt, hex,BOLT,A1,5", false),
    ("Bolt,BOLT,A1,five", true),
  )
  tab.paste("The count", "Name,Code,Shelf,Count\n{row}\nNut,NUT,A2,6")
  expect tab.has_text(css(".alert"), "may show as short or over") != is_told
  tab.click("Find explanations")
  expect tab.texts(css("#unexplained b")) == [if is_told { "$0.00" } else { "$5.00" }]
  expect tab.has_text(css(".alert"), "may show as short or over") != is_told
}

test "a quoted description can have commas and a line break" {
  tab = open_tab("/")
  tab.paste(
    "The books",
    """
      Item code,Description,Shelf,On hand,Unit cost
      P100,"Bolt, hex, M8, zinc,
      grade 8.8",A-1,5,10
      Q200,Tap,A-2,6,1
      """,
  )
  tab.paste("The count", "P100,A-1,3\nQ200,A-2,6")
  expect tab.texts(css(".problems li")) == []
  expect tab.texts(css(".verdict p")) == ["Read 2 lines", "Read 2 lines"]
  tab.click("Find explanations")
  expect tab.texts(css("#unexplained small")) == ["$20.00 short, $0.00 over"]
}

test "two ditto marks hide no row, though they'd pass for a quoted description" {
  tab = open_tab("/")
  tab.paste("The books", "P100,A-1,5,10\nP200,A-2,6,10\nP300,A-3,7,10")
  tab.paste(
    "The count",
    """
      Item code,Description,Shelf,Counted
      P100,Pipe,A-1,5
      P200,",A-2,6
      P300,",A-3,7
      """,
  )
  expect tab.texts(css(".verdict p")) == ["Read 3 lines", "Read 3 lines"]
  tab.click("Find explanations")
  expect tab.texts(css("#unexplained b")) == ["$0.00"]
}

test "the style of numbers can be chosen where it can't be guessed" {
  tab = open_tab("/")
  tab.type("The books", "BOLT;A1;1000;2")
  tab.type("The count", "BOLT;A1;1.000")
  tab.type("Numbers look like", "1.234,50")
  tab.click("Find explanations")
  expect tab.texts(css("h1")) == ["0 of 1 line still to explain"]
}

test "a dropped file fills its own side, unless it isn't text" {
  tab = open_tab("/")
  tab.add_file("count.csv", "text/csv", "BOLT,A1,4".bytes)
  tab.add_file("count.xlsx", "application/zip", [0x50, 0x4b, 0xff])
  tab.drop_files(css("[data-side=count]"), ["count.csv"])
  tab.drop_files(css("[data-side=count]"), ["count.xlsx"])
  expect tab.value("The count") == "BOLT,A1,4" and tab.value("The books") == ""
  expect tab.has_text(css(".box .alert"), "isn't UTF-8 text")
}

test "an edit that's canceled changes nothing" {
  tab = open_count("BOLT,A1,5,1", "BOLT,A1,4")
  tab.click("Edit sheets")
  tab.type("The count", "BOLT,A1,5")
  tab.click("Cancel")
  expect tab.texts(css("h1")) == ["1 of 1 line still to explain"]
  tab.click("Edit sheets")
  expect tab.value("The count") == "BOLT,A1,4"
}

test "an edit says when it takes a decision back, and leaves the others" {
  tab = open_count("BOLT,A1,5,1\nNUT,C1,4,1", "BOLT,A2,5\nNUT,C2,4")
  confirm_likely(tab, 2)
  tab.click("Edit sheets")
  tab.type("The count", "")
  tab.paste("The count", "BOLT\tA2\t5\nNUT\tC2\t3")
  tab.type("Currency", "EUR")
  tab.click("Find explanations")
  expect tab.is_visible("Took back 1 decision about lines that changed.")
  expect tab.texts(css(".legend li"))
    == ["€10.00 explained", "€6.00 on cards", "€1.00 with no card"]
}

test "an edit's notice counts the dismissals and recounts that went, as well as the corrections" {
  tab = open_count("BOLT,A1,5,1\nNUT,C1,4,1\nMOP,E1,3,1", "BOLT,A2,5\nNUT,C2,4\nMOP,E1,1")
  tab.click(css(".offer:first-child .primary"))
  tab.click("Dismiss")
  type_recount(tab, "MOP on E1", "2")
  edit_field(tab, "The count", "BOLT,A1,5\nNUT,C1,4\nMOP,E1,3")
  expect tab.is_visible("Took back 3 decisions about lines that changed.")
}

test "an editor that was left open doesn't undo another tab's work" {
  tab = open_count("BOLT,A1,5,1", "BOLT,A1,4")
  tab.click("Edit sheets")
  other = open_tab("/")
  edit_field(other, "The count", "BOLT,A2,5")
  other.click("Confirm")
  tab.click("Find explanations")
  expect other.is_visible("Nothing is left to explain")
}

test "a sheet that's being typed outlasts another tab's count" {
  tab = open_tab("/")
  tab.type("The count", "BOLT,A1,4")
  _ = open_sample()
  expect tab.count(css("textarea")) == 2 and tab.value("The count") == "BOLT,A1,4"
}

type Meanwhile = edits_books | edits_count | changes_currency | undoes | begins_again | confirms

test "an editor asks before it replaces what it hasn't seen, and only then" {
  meanwhile = each(Meanwhile.all)
  other = open_count("BOLT,A1,5,1", "BOLT,A1,4")
  edit_field(other, "The count", "BOLT,A2,4")
  tab = open_tab("/")
  tab.click("Edit sheets")
  tab.type("The books", "BOLT,A1,5,1\nMOP,B1,1,70")

  match meanwhile {
    :edits_books => edit_books(other, "BOLT,A1,6,1")
    :edits_count => edit_field(other, "The count", "BOLT,A1,3")
    :changes_currency => edit_field(other, "Currency", "EUR")
    :undoes => other.click("Undo")
    :begins_again => for label in ["New count", "Clear it all", "Try a sample storeroom"] {
      other.click(label)
    }
    :confirms => other.click("Confirm")
  }

  theirs = other.screen()
  tab.click("Find explanations")
  if meanwhile != :confirms {
    expect other.screen() == theirs
    tab.click("Keep editing")
    expect other.screen() == theirs
    tab.click("Find explanations")
    tab.click("Replace them")
  }

  expect other.texts(css("#unexplained b"))
    == [if meanwhile == :confirms { "$71.00" } else { "$79.00" }]
}

type Mishap = another_count | undo_key | undo_button | reload

test "typed text never goes without a question" {
  tab = open_sample()
  tab.click("New count")
  tab.click("Clear it all")
  tab.type("The count", "BOLT,A1,4")

  match each(Mishap.all) {
    :another_count => _ = open_sample()
    :undo_key => tab.press_in("Currency", "ctrl+z")
    :undo_button => if tab.is_visible("Undo") { tab.click("Undo") }
    :reload => {
      tab.reload()
      expect tab.browser_messages() == ["Leave site?"]
      return
    }
  }

  expect tab.count(css("textarea")) == 2 and tab.value("The count") == "BOLT,A1,4"
}

test "with nothing to lose, Undo is there and a reload isn't questioned" {
  tab = open_count("BOLT,A1,5,1", "BOLT,A1,4")
  tab.click("New count")
  tab.click("Clear it all")
  tab.type("The count", "NUT")
  tab.type("The count", "")
  expect tab.is_visible("Undo")
  tab.click("Undo")
  edit_field(tab, "The count", "BOLT,A1,3")
  tab.click("Edit sheets")
  tab.reload()
  expect tab.browser_messages() == []
}

test "a save that can't be read isn't passed off as no save at all" {
  tab = open_tab("/")
  tab.store(:unsent, "work", each("\{", `{"confirmed": 7}`))
  tab.reload()
  expect tab.texts(css(".alert")) == ["A count is saved in this browser, but it can't be read."]
  tab.click("Try a sample storeroom")
  tab.click("Edit sheets")
  expect tab.count(css(".alert")) == 0
}

test "every problem and every note can be seen, however many there are" {
  many = each(1, 5, 6, 40)
  tab = paste_sheets(
    List.filled_by(many, i => "P{i},A1,1,2\nP{i},A2,1,3").join("\n"),
    List.filled_by(many, i => "P{i},A1,lots").join("\n"),
  )
  for more in [css(".problems button"), css(".notes button")] {
    if tab.count(more) > 0 { tab.click(more) }
  }

  expect tab.texts(css(".problems li"))
    == List.filled_by(many, i => "Line {i + 1}, P{i}: “lots” isn't a whole number.")
  expect notes_shown(tab)
    == List.filled_by(many, i => "P{i} has more than one cost, so $2.50 is used.")
}
