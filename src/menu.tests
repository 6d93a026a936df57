import test_tabs { css }
import server/scenarios
import ./factory { ready_case }
import ./main { play }

const present = "header nav [aria-current=page]"

test "the menu's Overview opens the overview" with scenarios, test_tabs {
  play(() => {
    tab = ready_case().olga.open_tab("/batches")
    tab.click("Overview")
    expect tab.texts(css("h1")) == ["Overview"] and tab.texts(css(present)) == ["Overview"]
  })
}
