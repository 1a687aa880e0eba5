// The route that downloads a host's comparison as CSV.
import csv
import server/http { Request, Response, Staff }
import server/sheets
import server/verbs { Verbs }
import ./catalog { Catalog, Glossary }
import ./comparisons { StrandedGuest }
import ./cpu { Cpu, Feature }
import ./pool { Outlook }
import ./reports { Mask }
import ./state { database }

pub fn add_routes(edit router: http.Router<Text>) {
  router.read("GET /hosts/:name/comparison.csv", download)
}

fn download(_: Staff<Text>, request: Request, name: Str) -> Response {
  database.read(request, state => {
    outlook = pool.outlook(state, name)
    glossary = Glossary(state.catalog)

    // :words keeps a spreadsheet from reading a name such as 007 as a number.
    var sheet =
      csv.Writer.for_people(',', [:general, :words, :general, :general, :general, :general, :words])
    sheet.write_row(["kind", "name", "baseline", "host", "new_baseline", "change", "lost_features"])
    sheet.write_row([
      "host",
      name,
      "",
      "",
      "",
      if outlook.stranded.is_empty() { "admissible" } else { "refused" },
      "",
    ])
    write_values(edit sheet, outlook, state.catalog, glossary)
    for guest in comparisons.stranded_guests(state, outlook, glossary) {
      sheet.write_row(["guest", guest.name, "", "", "", "stranded", lost_features_of(guest)])
    }

    sheets.download("{name}-comparison.csv", sheet)
  })
}

// Writes a row for each limit, each leaf, and each feature that the baseline or the host has.
fn write_values(edit sheet: csv.Writer, outlook: Outlook, configured: Catalog, glossary: Glossary) {
  for name, _ in configured.limits {
    write_value(edit sheet, outlook, "limit", name, "lowered", side => "{side.limit(name)}")
  }

  for name, _ in configured.leaves {
    write_value(
      edit sheet,
      outlook,
      "leaf",
      name,
      "reduced",
      side => "{Mask { bits: side.features.mask(name) }}",
    )
  }

  for leaf, _ in configured.leaves {
    for bit in 0..32 {
      feature = Feature { leaf, bit }
      if not outlook.before.features.has(feature) and not outlook.host.features.has(feature) {
        continue
      }

      write_value(edit sheet, outlook, "feature", glossary.name(feature), "lost", side => {
        if side.features.has(feature) { "yes" } else { "no" }
      })
    }
  }
}

// A host can only take away from a baseline, so any difference is marked with `loss`. An empty pool
// has no baseline, so its cells are blank.
fn write_value(
  edit sheet: csv.Writer,
  outlook: Outlook,
  kind: Str,
  name: Str,
  loss: Str,
  value_in: fn(Cpu) -> Text,
) {
  after = value_in(outlook.after)
  is_first_host = outlook.before == Cpu {}
  before: Text = if is_first_host { "" } else { value_in(outlook.before) }
  change = if is_first_host or before == after { "" } else { loss }
  sheet.write_row([kind, name, before, value_in(outlook.host), after, change, ""])
}

fn lost_features_of(guest: StrandedGuest) -> Text {
  shown = guest.lost_features.join(" ")
  more = guest.lost_count - guest.lost_features.size
  if more > 0 { "{shown} (and {more} more)" } else { shown }
}
