import icons { Icon }
import router
import ../../src/account
import ./layout { Frame, Layout }

// Goes around the screens of one quartet.
pub view QuartetLayout(quartet_id: Text, children: view()) at "/quartets/{quartet_id}" in Layout {
  live name = await Server.account.my_name()
  live section = router.segments().get(2) else "songs"

  fn current(screen: Str) -> Literal? {
    if @section == screen { "page" } else { none }
  }

  <Frame user_name={@name}>
    view links() {
      <nav>
        <a href="/quartets/{quartet_id}" aria-current={current("songs")}>
          <Icon name={icons.list_music}/>
          "Songs"
        </a>
        <a href="/quartets/{quartet_id}/handovers" aria-current={current("handovers")}>
          <Icon name={icons.arrow_right_left}/>
          "Handovers"
        </a>
        <a href="/quartets/{quartet_id}/players" aria-current={current("players")}>
          <Icon name={icons.users}/>
          "Players"
        </a>
      </nav>
    }
    children()
  </Frame>
}
