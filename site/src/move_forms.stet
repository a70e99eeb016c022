// The two moves that a player makes: sending a note, and naming a leader.
import calls
import icons { Icon }
import ../../share/basics { Freshness, Link, max_note_length, NoteText, Round, Seat }
import ../../share/hearsay
import ../../share/knowledge { Peer, Perspective }
import ../../src/games
import ./map_jump { ToMap }
import ./note_words { NoteWords }
import ./seat_names { Route, SeatName }

pub view NoteForm(
  id: Text,
  term: Int,
  round: Round,
  known: Perspective,
  numbers: List<Freshness?>,
  links: List<Link>,
  edit picked: Seat?,
) {
  live names = known.names()
  var typed = ""

  action send() {
    skip if running

    to = @picked else fail calls.invalid("Choose who to send it to.")
    text = NoteText.of(@typed.trim())
      else fail calls.invalid("Write a note of up to {max_note_length} characters.")
    await Server.games.send(id, term, round, to, text)
    (@typed, @picked) = ("", none)
  }

  fn add(phrase: Str) {
    @typed = if @typed.is_blank() { phrase } else { "{@typed.trim()}, {phrase}" }
  }

  <form class="card move" on.submit={send()}>
    <ToMap/>
    <SeatPicker
      legend="Send one note to"
      peers={known.peers}
      except={known.seat}
      picked={edit @picked}
    />
    <div class="input">
      <input
        aria-label="Your note"
        placeholder="I have {known.freshness}. Pass it on!"
        autocomplete="off"
        value={edit @typed}
      />
      length = @typed.trim().char_count()
      <span class="number" class.danger={length > max_note_length}>
        "{length}/{max_note_length}"
      </span>
    </div>
    <Preview text={@typed} known={known}/>
    <div class="row phrases">
      for seat, number in numbers key seat {
        phrase = "{@names[seat]} {number else continue}"
        <Phrase phrase={phrase} names={@names} on.add={add(phrase)}/>
      }
      <button class="primary end"><Icon name={icons.send}/>"Send"</button>
    </div>
    if not links.is_empty() {
      <div class="row phrases links">
        for link in links key "{link.from} {link.to}" {
          phrase = hearsay.phrase(link, @names)
          <Phrase phrase={phrase} names={@names} on.add={add(phrase)}/>
        }
      </div>
    }
    if known.peers.any(peer => peer.is_bot) {
      <small class="muted">
        match known.kind {
          :election => "Bots only understand numbers: your own, or one that follows a name."
          :post_mortem => "Bots only understand links, and numbers: your own, or one that follows a name."
        }
      </small>
    }
  </form>
}

view Phrase(phrase: Str, names: List<Text>, on.add) {
  <button type="button" class="small" aria-label="Add {phrase}" on.click={on.add()}>
    <span>"+ " <NoteWords text={phrase} names={names}/></span>
  </button>
}

// What a bot, or the recipient's map, would take from a note.
view Preview(text: Str, known: Perspective) {
  live names = known.names()
  live reading = hearsay.reading_of(text, known.seat, @names, known.kind)

  <div class="preview" role="status">
    <span class="muted">"Reads as"</span>
    <ul>
      for seat, highest in hearsay.highest(@reading.rumors, @names.size) key seat {
        number = highest else continue
        <li><SeatName seat={seat} names={@names}/>" {number}"</li>
      }
      for i, link in @reading.links key i { <li><Route link={link} names={@names}/></li> }
      if @reading.rumors.is_empty() and @reading.links.is_empty() {
        <li>
          if known.kind is :post_mortem { "no number or link" } else { "no number" }
        </li>
      }
    </ul>
  </div>
}

pub view LeaderForm(
  id: Text,
  term: Int,
  known: Perspective,
  links: List<Link>,
  edit picked: Seat?,
) {
  var marked: List<Seat> = []

  action name_leader() {
    skip if running

    leader = @picked else fail calls.invalid("Choose a leader first.")
    await Server.games.name_leader(id, term, leader, @marked)
  }

  <form class="card move" on.submit={name_leader()}>
    <ToMap/>
    <SeatPicker legend="Name the leader" peers={known.peers} picked={edit @picked}/>
    if known.kind is :post_mortem {
      <ReportFields known={known} links={links} marked={edit @marked}/>
    }
    <div class="row">
      <small class="muted">"You win only if everyone names the same one."</small>
      <button class="primary end"><Icon name={icons.crown}/>"Lock it in"</button>
    </div>
  </form>
}

view ReportFields(known: Perspective, links: List<Link>, edit marked: List<Seat>) {
  <fieldset class="choices report">
    <legend>"Mark each of your links that you think is dead"</legend>
    for at, peer in known.peers if at != known.seat key at {
      seat = Seat(at)
      <label class="seat-{seat}">
        <input
          type="checkbox"
          checked={@marked.has(seat)}
          on.change={if checked { @marked.push(seat) } else { @marked.retain(it => it != seat) }}
        />
        "To {peer.name} "
        <small>
          if links.has(Link { from: known.seat, to: seat }) { "Said to work" } else { "No word" }
        </small>
      </label>
    }
  </fieldset>
}

// The way back from the map leads here, since a whole form can be taller than a phone.
view SeatPicker(legend: Str, peers: List<Peer>, except: Seat? = none, edit picked: Seat?) {
  <fieldset id="own-move" class="choices" tabindex="-1">
    <legend>{legend}</legend>
    for seat, peer in peers if except != seat key seat {
      <label class="seat-{seat}">
        <input type="radio" name="seat" checked={@picked == seat} on.change={@picked = seat}/>
        if peer.is_bot { <Icon name={icons.bot}/> }
        {peer.name}
      </label>
    }
  </fieldset>
}
