// Gathers labeled readings into episodes. A fault and unfamiliar operation are followed separately
// and can overlap, so that a fault which lasts through a night's idling is still one episode.
import ./evidence { Label }

pub data Episode {
  // This is never `healthy`.
  label: Label,
  // The first and last readings in it, counted from 0.
  first: Int,
  last: Int,
  // In order, the sensors that were alarmed during a fault, or that were outside their range in
  // the trusted states during unfamiliar operation.
  sensors: List<Size>,
}

pub type Journal {
  pub readonly fault: Episode? = none,
  pub readonly unfamiliar: Episode? = none,
  pub readonly finished: List<Episode> = [],
}
  claim if @fault is some(open) { open.label != :healthy }
  claim if @unfamiliar is some(open) { open.label == :unfamiliar }

pub spec fn Episode.covers(self, at: Int, label: Label) -> Bool {
  @label == label and @first <= at <= @last
}

// Says that a reading is in an episode with this label, which is open or not yet handed over.
pub spec fn Journal.covers(self, at: Int, label: Label) -> Bool {
  is_covered(@fault, @finished, at, label) or is_covered(@unfamiliar, @finished, at, label)
}

spec fn is_covered(open: Episode?, finished: [Episode], at: Int, label: Label) -> Bool {
  (open is some(episode) and episode.covers(at, label))
    or any episode in finished { episode.covers(at, label) }
}

pub spec fn Journal.keeps(self, earlier: Journal) -> Bool {
  every at: Int {
    every label: Label { not earlier.covers(at, label) or @covers(at, label) }
  }
}

// Says that an open episode lists this sensor.
pub spec fn lists(open: Episode?, sensor: Int) -> Bool {
  open is some(episode) and episode.sensors.has(sensor)
}

// Says that no open episode goes beyond this reading.
pub spec fn Journal.ends_by(self, at: Int) -> Bool {
  ends_by(@fault, at) and ends_by(@unfamiliar, at)
}

spec fn ends_by(open: Episode?, at: Int) -> Bool {
  if open is some(episode) { episode.first <= episode.last <= at } else { true }
}

pub fn Journal.new() -> Journal { Journal {} }

// Ends the open fault if the diagnosis has changed.
pub fn Journal.note_diagnosis(edit self, at: Int, diagnosis: Label, sensors: [Size]) {
  claim if (old self).ends_by(at) { @ends_by(at) and @keeps(old self) }
  claim (@fault is none) == (diagnosis == :healthy)
  claim diagnosis == :healthy
    or (@fault is some(open) and open.label == diagnosis and open.last == at)

  if @fault is some(open) and open.label != diagnosis { finish(edit @fault, edit @finished) }
  if diagnosis != :healthy { extend(edit @fault, diagnosis, at, sensors) }
}

// Ends the open fault, if there is one, at the last reading that it had.
pub fn Journal.end_fault(edit self) {
  claim @keeps(old self) and @fault is none and @unfamiliar == old @unfamiliar
  claim @finished == if old @fault is some(open) { old @finished + [open] } else { old @finished }

  finish(edit @fault, edit @finished)
}

pub fn Journal.note_unfamiliar(edit self, at: Int, sensors: [Size]) {
  claim if (old self).ends_by(at) { @ends_by(at) and @keeps(old self) }
  claim @unfamiliar is some(open) and open.last == at

  extend(edit @unfamiliar, :unfamiliar, at, sensors)
}

// Unfamiliar operation ends after `patience` familiar readings in a row, so that a machine which
// hovers at the edge of the memory makes one episode and not hundreds.
pub fn Journal.note_familiar(edit self, at: Int, patience: Int) {
  claim if (old self).ends_by(at) { @ends_by(at) and @keeps(old self) }

  if @unfamiliar is some(open) and at - open.last >= patience {
    finish(edit @unfamiliar, edit @finished)
  }
}

pub fn Journal.take_finished(edit self) -> List<Episode> { replace(edit @finished, []) }

pub fn Journal.open(self) -> List<Episode> {
  claim if @fault is some(episode) { result.has(episode) }
  claim if @unfamiliar is some(episode) { result.has(episode) }

  var open = List<Episode>()
  if @fault is some(episode) { open.push(episode) }
  if @unfamiliar is some(episode) { open.push(episode) }
  open
}

fn extend(edit open: Episode?, label: Label, at: Int, sensors: [Size]) {
  claim open is some(episode)
    and episode.first == ((old open)?.first else at)
    and episode.last == at
    and episode.label == ((old open)?.label else label)
  claim every sensor: Size {
    if lists(open, sensor) { lists(old open, sensor) or sensors.has(sensor) }
  }

  if open is none { open = Episode { label, first: at, last: at, sensors: [] } }
  if edit open is some(episode) {
    episode.last = at

    // Both lists are in order, so each search goes on from the last.
    var place: Size = 0
    for sensor in sensors {
      while episode.sensors.get(place) is some(known) and known < sensor { place += 1 }
      if episode.sensors.get(place) != sensor { episode.sensors.insert(place, sensor) }
    }
  }
}

fn finish(edit open: Episode?, edit finished: List<Episode>) {
  if open.take() is some(episode) { finished.push(episode) }
}
