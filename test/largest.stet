// Runs the largest debuts that the limits allow through the built server: 200 dancers, each with
// ten songs and a speech of 4,000 characters. It prints how long closing takes, with no wishes and
// with the longest, and how long a swap and a correction take.
import exec
import json { Json }
import tasks
import web
import ./driver { Song, Submission, guest_count, put, sign_up, song, ten_hits }

data Card is Json { name: Text, song: Song, notes: List<Text> }
data Cards is Json { cards: List<Card> }
data Tribute is Json { speech: Text, songs: List<Song> }
data Notice is Json { similar_speeches: Int }
data Guest is Json { id: Text, name: Text }
data GuestList is Json { guests: List<Guest> }
data Break is Json { name: Text, minutes: Int }
data SegmentWishes is Json { name: Text, first: List<Text>, last: List<Text>, break_before: Break }
data Wishes is Json { segments: List<SegmentWishes>, first_pick: List<Text> }

// With `:alike`, everyone wants the same songs, and nearly every two speeches share a passage, so
// the search for an order never ends early. With `:unique`, no song or phrase is repeated.
type Crowd = alike | unique

// Four passages of 500 one-letter words. In a crowd that's alike, half of the guests have each.
fn speech(crowd: Crowd, guest: Int) -> Text {
  var text = ""
  for passage in 0..4 {
    version = if crowd is :alike { (guest + 25 * passage) / 100 % 2 } else { guest }
    for word in 0..500 {
      code = 0x4e00 + (word * (version + 1) + passage * 5_003) % 20_011
      text.push_char(Char.of(u32(code)) else panic("it's a Han character"))
      text.add(" ")
    }
  }

  text
}

// The guests arrive at scattered times, in the 12 hours after the start.
fn fill_with_crowd(host: web.Client, guests: [web.Client], crowd: Crowd) -> Text {
  starts_at = Clock.now() + 24h
  driver.fill_debut(host, guests, starts_at, seconds_each: 60, guest => Submission {
    arrives_at: starts_at + 1m * (guest * 37 % 700),
    speech: speech(crowd, guest),
    songs: ten_hits(if crowd is :alike { 0 } else { guest }),
  })
}

fn set_deadline(host: web.Client, id: Str, closes_at: Moment) {
  times = json.object().put("closes_at", closes_at).put("starts_at", Clock.now() + 24h)
  put(host, "/debuts/{id}/times", times.finish())
}

fn close_by_deadline(host: web.Client, id: Str) {
  set_deadline(host, id, Clock.now() + 2s)
  for _ in 0..300 {
    _ = tasks.sleep(100ms)
    if host.send("/debuts/{id}/program", web.Request {}).status() == some(200) { return }
  }

  panic("the deadline passed, and no program was made")
}

// Closes the debut again, with a long break, `placed` guests at each end, and the last `pickers` to
// be invited picking first.
fn close_with_wishes(host: web.Client, id: Str, crowd: Crowd, placed: Size, pickers: Size) {
  guests = host.get_json<GuestList>("/debuts/{id}/guests").guests.reversed()
  ids = guests.map(guest => guest.id)
  roses = SegmentWishes {
    name: "Roses",
    first: ids.first_items(placed),
    last: ids.last_items(placed),
    break_before: Break { name: "ñ".repeat(120), minutes: 240 },
  }

  wishes = Wishes { segments: [roses], first_pick: ids.first_items(pickers) }
  set_deadline(host, id, Clock.now() + 1h)
  put(host, "/debuts/{id}/wishes", json.encode(wishes))
  if host.get_json<Wishes>("/debuts/{id}/wishes") != wishes { panic("the wishes have changed") }

  began = Clock.monotonic()
  _ = host.post("/debuts/{id}/close", :empty)
  Console.print(
    "  with {2 * placed} placed and {pickers} picking first, {Clock.monotonic() - began}"
  )

  cards = host.get_json<Cards>("/debuts/{id}/cue-cards").cards
  if Set.of(cards.map(card => card.song.title)).size != guest_count { panic("a song is repeated") }
  if not cards[0].notes[0].ends_with("for 240 minutes.") { panic("the break is missing") }
  for at, guest in guests {
    is_placed = at < placed or at >= guest_count - placed
    if is_placed and cards[at].name != guest.name { panic("a guest isn't in their place") }
  }

  for at, guest in guests.first_items(pickers) {
    due = if crowd is :unique {
      song("Hit {guest_count - 1 - at} 0")
    } else if at < 10 {
      song("Hit 0 {at}")
    } else {
      break
    }

    if cards.first_where(card => card.name == guest.name)?.song != due {
      panic("a first pick is wrong")
    }
  }
}

// Swaps the first turn and the last, whose guests arrive hours apart, and then swaps them back.
fn swap_ends(host: web.Client, id: Str) {
  first_cards = host.get_json<Cards>("/debuts/{id}/cue-cards")
  var names = first_cards.cards.map(card => card.name)
  ids = host.get_json<GuestList>("/debuts/{id}/guests").guests
    .filter(guest => guest.name == names[0] or guest.name == names[guest_count - 1])
    .map(guest => guest.id)
  for _ in 0..2 {
    began = Clock.monotonic()
    _ = host.post("/debuts/{id}/swap", :json(json.object().put("guests", ids).finish()))
    Console.print("  a swap took {Clock.monotonic() - began}")

    names.swap(0, guest_count - 1)
    cards = host.get_json<Cards>("/debuts/{id}/cue-cards").cards
    if cards.map(card => card.name) != names { panic("the swapped order is wrong") }
  }

  if host.get_json<Cards>("/debuts/{id}/cue-cards") != first_cards {
    panic("swapping back changed a card")
  }
}

// Reopens the debut, puts the first guest off by an hour and gives them the longest name.
fn delay_and_rename(host: web.Client, guest: web.Client, id: Str) {
  (tribute, cards) = (
    guest.get_json<Tribute>("/debuts/{id}/tribute"),
    host.get_json<Cards>("/debuts/{id}/cue-cards").cards,
  )
  set_deadline(host, id, Clock.now() + 1h)
  arrival = json.object().put("arrives_at", Clock.now() + 25h)
  put(guest, "/debuts/{id}/tribute", arrival.finish())
  _ = host.post("/debuts/{id}/close", :empty)

  Guest { id: guest_id, name } = host.get_json<GuestList>("/debuts/{id}/guests").guests[0]
  (longest, began) = ("ñ".repeat(120), Clock.monotonic())
  put(host, "/debuts/{id}/guests/{guest_id}", json.object().put("name", longest).finish())
  Console.print("  a correction took {Clock.monotonic() - began}")

  if guest.get_json<Tribute>("/debuts/{id}/tribute") != tribute { panic("the tribute has changed") }
  due = Map.of(cards, card => (if card.name == name { longest } else { card.name }, card.song))
  if Map.of(host.get_json<Cards>("/debuts/{id}/cue-cards").cards, card => (card.name, card.song))
      != due {
    panic("a song or a name is wrong")
  }
}

fn main() {
  var server = driver.start()
  (host, _) = (sign_up("tita"), sign_up("maria"))
  guests = driver.sign_up_guests()

  for crowd in Crowd.all {
    id = fill_with_crowd(host, guests, crowd)
    close_by_deadline(host, id)
    set_deadline(host, id, Clock.now() + 1h)
    began = Clock.monotonic()
    _ = host.post("/debuts/{id}/close", :empty)
    Console.print("closing a crowd that's {crowd} took {Clock.monotonic() - began}")

    // The program is really on the disk.
    _ = exec.stop(server, :kill, 0s)
    server = driver.start()
    cards = host.get_json<Cards>("/debuts/{id}/cue-cards").cards
    if cards.size != guest_count { panic("a card is missing") }
    if Set.of(cards.map(card => card.name)).size != guest_count { panic("a guest is repeated") }
    if Set.of(cards.map(card => card.song.title)).size != guest_count {
      panic("a song is repeated")
    }

    similar = guests[0].get_json<Notice>("/debuts/{id}/notice").similar_speeches
    if (similar > 100) != (crowd is :alike) { panic("the notice is wrong") }
    _ = (host.get("/debuts/{id}/program"), host.get("/debuts/{id}/guests"))
    swap_ends(host, id)
    delay_and_rename(host, guests[0], id)
    for (placed, pickers) in [(1, 200), (50, 5), (100, 100)] {
      close_with_wishes(host, id, crowd, placed, pickers)
    }
  }

  driver.stop(server)
}
