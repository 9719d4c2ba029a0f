// A quartet's four chairs. The arranger fills them from here.
import avatar { Avatar }
import browser
import icons { Icon }
import locale
import router
import widgets/dialog
import widgets/toasts
import ../../share/parts { Part }
import ../../share/requests { new_request }
import ../../src/players { Link, Player }
import ../../src/quartets { Membership }
import ./quartet_layout { QuartetLayout }
import ./quartet_settings { QuartetSettings }

view PlayersScreen(quartet_id: Text) at "/quartets/{quartet_id}/players" in QuartetLayout {
  live quartet = await Server.quartets.one(quartet_id)

  <title>"Players · {@quartet.name}"</title>
  <hgroup>
    <h1>"Players"</h1>
    <p>"{@quartet.arranger} arranges for {@quartet.name}."</p>
  </hgroup>
  <ul class="chairs">
    for chair in @quartet.chairs {
      <li class="card stack" class.vacant={chair.player is none} tabindex="-1">
        <h2>{chair.part.title}</h2>
        if chair.player is some(player) {
          <SeatedPlayer quartet={@quartet} player={player}/>
        } else if chair.link is some(link) {
          <InvitationLink quartet_id={quartet_id} part={chair.part} link={link}/>
        } else {
          <EmptyChair quartet={@quartet} part={chair.part}/>
        }
      </li>
    }
  </ul>
  if @quartet.is_arranger { <QuartetSettings quartet={@quartet}/> }
}

view SeatedPlayer(quartet: Membership, player: Player) {
  live label = if player.is_you { "Give up your chair" } else { "Remove {player.name}" }

  <div class="row">
    <Avatar name={player.name}/>
    <strong>{player.name}</strong>
    if player.is_you { <span class="badge primary">"You"</span> }
  </div>
  if player.may_remove {
    <button
      class="small"
      on.click={
        Player { id, is_you, .. } = copy player
        detail = removal_detail(ends_links: not is_you and has_open_link(quartet, Clock.now()))
        accept = if is_you { "Give it up" } else { "Remove" }
        if await dialog.confirm("{@label}?", detail, accept, is_destructive: true) {
          await Server.players.remove(quartet.id, id, new_request())
          if is_you { router.push("/") }
        }
      }
    >
      {@label}
    </button>
  }
}

fn has_open_link(quartet: Membership, now: Moment) -> Bool {
  quartet.chairs.any(chair => chair.link is some(link) and now < link.expires)
}

fn removal_detail(ends_links: Bool) -> Text {
  marks = "The marks made from this chair will be hidden, unless the same player returns to it."
  if not ends_links { return marks }
  "{marks} The quartet's open links will end, and new ones will have to be sent."
}

view EmptyChair(quartet: Membership, part: Part) {
  <p class="muted">"Empty chair"</p>
  if quartet.is_arranger {
    <div class="row">
      <button
        aria-label="Invite a player for {part.title}"
        on.click={await Server.players.invite(quartet.id, part, new_request())}
      >
        <Icon name={icons.link}/>
        "Invite a player"
      </button>
      if quartet.part is none {
        <button
          class="ghost"
          aria-label="I play {part.title}"
          on.click={await Server.players.take_chair(quartet.id, part, new_request())}
        >
          "I play this"
        </button>
      }
    </div>
  }
}

view InvitationLink(quartet_id: Text, part: Part, link: Link) {
  var origin = ""
  var now = Clock.now()
  live address = "{@origin}/invitations#{link.code}"

  // The server draws the first screen, and doesn't know the name that people reach it by.
  task find_origin { @origin = browser.window.location.origin }

  action copy_link() {
    skip if running

    if await Clipboard.write(@address) {
      toasts.show("Copied. Send it to whoever plays the {part.in_words}.", kind: :success)
    } else {
      toasts.show("The link couldn't be copied. Select it, and copy it by hand.", kind: :error)
    }
  }

  if @now >= link.expires {
    <p class="warning">"The link for this chair has expired."</p>
  } else {
    <div class="input">
      <input readonly aria-label="Link for {part.title}" value={@address}/>
      <button aria-label="Copy the link for {part.title}" on.click={copy_link()}>"Copy"</button>
    </div>
    <small class="muted">
      "Send this to the player. It works once, until {locale.date_time(link.expires)}."
    </small>
  }
  <div class="row">
    <button
      class="small"
      aria-label="New link for {part.title}"
      on.click={await Server.players.invite(quartet_id, part, new_request())}
    >
      "New link"
    </button>
    <button
      class="small ghost"
      aria-label="Withdraw the link for {part.title}"
      on.click={await Server.players.withdraw(quartet_id, part, new_request())}
    >
      "Withdraw"
    </button>
  </div>
}
