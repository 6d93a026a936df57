import test_tabs { css }
import server/scenarios
import ./factory { proved_case }
import ./main { play }
import ./people { invited }
import ./roles { Role }

const present = "header nav [aria-current=page]"

test "the menu's Overview opens the overview" with scenarios, test_tabs {
  play(() => {
    tab = proved_case().olga.open_tab("/batches")
    tab.click("Overview")
    expect tab.texts(css("h1")) == ["Overview"] and tab.texts(css(present)) == ["Overview"]
  })
}

// This takes the links from the menu itself, so that one that's added later is tried too.
test "every link in the menu opens its screen, from every screen, for every role"
    with scenarios, test_tabs {
  set_time_limit(2m)
  role = each(Role.all)
  play(() => {
    _ = proved_case()
    tab = invited("ada", role).0.open_tab("/")
    links = tab.texts(css("header nav a"))
    is_staff = role is :manager | :admin
    expect links.join(" ") == "Overview Batches Cases{if is_staff { " Lists People" } else { "" }}"

    var screens: List<Text> = [
      "/", "/batches", "/batches/1", "/cases", "/cases/1", "/cases/new", "/account",
    ]
    if is_staff { screens.append(["/lists", "/people"]) }
    for screen in screens {
      for link in links {
        tab.visit(screen)
        tab.click(css("header nav a", text: link))
        expect tab.texts(css("h1")) == [link] and tab.texts(css(present)) == [link]
      }
    }
  })
}
