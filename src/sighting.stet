// What the devices last had for a remembered product, to tell whether someone else has changed it.
import ./shelf { Label, Screen }
import ./terms { Terms }

pub data Sighting {
  charged: List<Terms>,           // by the registers, with no repeats
  screens: List<(Text, Screen)>,  // by the ids of the labels that had confirmed them

  // No screen that was already on its way has a higher one.
  revision: Int,
}

pub fn Sighting.of(charged: [Terms], labels: [Label], revision: Int) -> Sighting {
  screens: List<(Text, Screen)> = labels.filter_map(label => (copy label.id, try label.confirmed))
  Sighting { charged, screens, revision }
}

// Whether the label is blank, has the wanted terms, is as it was, or has taken an older screen.
pub fn Sighting.explains(self, label: Label, wanted: Terms) -> Bool {
  shown = label.confirmed else return true
  if shown.terms == wanted { return true }

  (_, before) =
    @screens.first_where(((id, _)) => id == label.id) else return shown.revision <= @revision

  if shown.revision == before.revision { return shown.terms.is_same_as(before.terms) }
  before.revision < shown.revision <= @revision
}
