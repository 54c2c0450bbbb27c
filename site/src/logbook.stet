// What the pilot has done, which the browser keeps between visits.
import json { Json }
import storage
import rules/game { Season }
import rules/lawn { Ending }
import ./season { Wedding, weddings_of }

data Logbook { landed: List<Int> = [], endings: List<Ending> = [] }
Logbook is Json

live saved = storage.slot("logbook", Logbook {})

pub live photos = Ending.all.count(it => has_seen(it))

pub fn landings(which: Season) -> Int { weddings_of(which).count(it => has_landed(it)) }

pub fn has_landed(wedding: Wedding) -> Bool { @saved.value.landed.has(wedding.number()) }

pub fn has_seen(ending: Ending) -> Bool { @saved.value.endings.has(ending) }

// The weddings that still need a landing, in either season.
live remaining = Wedding.all.filter(it => not has_landed(it))

// The first that needs a landing, or wedding 1 if none does.
pub fn wedding_to_open() -> Wedding { @remaining.first() else Wedding.all[0] }

// The next that needs a landing, going round if need be.
pub fn next_after(wedding: Wedding) -> Wedding? {
  @remaining.first_where(it => it.number() > wedding.number()) else try @remaining.first()
}

pub fn record(wedding: Wedding, ending: Ending, is_lower: Bool) {
  number = wedding.number()
  counts = ending == :grass and not is_lower
  @saved.change(book => {
    if counts and not book.landed.has(number) { book.landed.push(number) }
    if not book.endings.has(ending) { book.endings.push(ending) }
  })
}
