// The example in README.md, step by step.
import test_tabs { css, open_tab }
import server/scenarios
import ./account { sign_in_by_form }
import ./main { play }

const rows = """
  Number,Name,Branch,Phone
  1,Wes,North,555 0101
  2,Ada,North,555 0102
  3,Bob,North,555 0103
  4,Cy,South,555 0104
  """

test "a first-time officer gets from signing in to a nomination that's declared valid"
    with scenarios, test_tabs {
  play(() => {
    tab = open_tab("/")
    sign_in_by_form(tab, "admin", "a-password")

    tab.click("Election")
    tab.type("Head count", "2")
    tab.type("Branch count", "2")
    tab.paste("The society's branches", "North, South,")
    tab.click("Save")

    tab.click("Register")
    tab.click("Import members")
    indent = each("", "   ")  // as when they're copied from README.md's source
    tab.paste("Rows from a spreadsheet", indent + rows.replace("\n", "\n{indent}"))
    tab.click("Import")

    tab.click("People")
    tab.click(css("button", text: "Say who they are"))
    tab.click("Not a member")

    tab.click("Nominations")
    tab.click("Enter a nomination")
    tab.type("Candidate", "Wes")
    tab.click("Wes (1, North)")
    tab.paste("Supporters", "2, 3, 4")
    tab.click("Enter it")
    expect tab.texts(css(".verdict .badge")) == ["Being checked"]

    tab.click("Calls")
    tab.click("Begin with Cy")
    tab.click("Start the call")
    expect tab.is_visible("555 0104")
    tab.click("Confirmed backing Wes")

    tab.click("Next call")
    expect tab.texts(css(".call h2")) == ["Ada"]
    tab.click("Confirmed backing Wes")
    expect tab.is_visible("Could matter (0)") and tab.is_visible("Not needed (1)")

    tab.click("Nominations")
    expect tab.texts(css(".outlook .badge")) == ["Ready to declare"]
    tab.click("Wes")
    tab.click("Declare valid")
    tab.click("Declare it valid")
    expect tab.texts(css(".verdict .badge")) == ["Declared valid"]
    expect tab.texts(css(".history p")) == [
      "Declared it valid, with 2 confirmed supporters from 2 branches.",
      "Ada (2, North) confirmed backing the nomination.",
      "Cy (4, South) confirmed backing the nomination.",
      "Added Ada (2, North), Bob (3, North), Cy (4, South).",
      "Entered the nomination.",
    ]
  })
}
