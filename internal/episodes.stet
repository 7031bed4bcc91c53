// Gathers labeled readings into episodes. A fault and unfamiliar operation are followed separately
// and can overlap, so that a fault which lasts through a night's idling is still one episode.
import ./evidence { Label }

pub data Episode {
  // This is never `healthy`.
  label: Label,
  // The first and last readings in it, counted from 0.
  first: Int,
  last: Int,
  // In order, the sensors that were alarmed during a fault, or that were outside their healthy
  // range during unfamiliar operation.
  sensors: List<Size>,
}

pub type Journal {
  pub readonly fault: Episode? = none,
  pub readonly unfamiliar: Episode? = none,
  pub readonly finished: List<Episode> = [],
}
  claim if @fault is some(open) { open.label != :healthy }
  claim if @unfamiliar is some(open) { open.label == :unfamiliar }

pub fn Journal.new() -> Journal { Journal {} }

// Ends the open fault if the diagnosis has changed.
pub fn Journal.note_diagnosis(edit self, at: Int, diagnosis: Label, sensors: [Size]) {
  claim (@fault is none) == (diagnosis == :healthy)
  claim diagnosis == :healthy
    or (@fault is some(open) and open.label == diagnosis and open.last == at)

  if @fault is some(open) and open.label != diagnosis { finish(edit @fault, edit @finished) }
  if diagnosis != :healthy { extend(edit @fault, diagnosis, at, sensors) }
}

pub fn Journal.note_unfamiliar(edit self, at: Int, sensors: [Size]) {
  claim @unfamiliar is some(open) and open.last == at

  extend(edit @unfamiliar, :unfamiliar, at, sensors)
}

// Unfamiliar operation ends after `patience` familiar readings in a row, so that a machine which
// hovers at the edge of the memory makes one episode and not hundreds.
pub fn Journal.note_familiar(edit self, at: Int, patience: Int) {
  if @unfamiliar is some(open) and at - open.last >= patience {
    finish(edit @unfamiliar, edit @finished)
  }
}

pub fn Journal.take_finished(edit self) -> List<Episode> { replace(edit @finished, []) }

pub fn Journal.open(self) -> List<Episode> {
  claim if @fault is some(episode) { result.has(episode) }
  claim if @unfamiliar is some(episode) { result.has(episode) }

  var open = List<Episode>()
  if @fault is some(episode) { open.push(episode) }
  if @unfamiliar is some(episode) { open.push(episode) }
  open
}

fn extend(edit open: Episode?, label: Label, at: Int, sensors: [Size]) {
  claim open is some(episode)
    and episode.last == at
    and episode.label == ((old open)?.label else label)

  if open is none { open = Episode { label, first: at, last: at, sensors: [] } }
  if edit open is some(episode) {
    episode.last = at

    // Both lists are in order, so each search goes on from the last.
    var place: Size = 0
    for sensor in sensors {
      while episode.sensors.get(place) is some(known) and known < sensor { place += 1 }
      if episode.sensors.get(place) != sensor { episode.sensors.insert(place, sensor) }
    }
  }
}

fn finish(edit open: Episode?, edit finished: List<Episode>) {
  if open.take() is some(episode) { finished.push(episode) }
}
