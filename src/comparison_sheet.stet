// The route that downloads a host's comparison as CSV.
import csv
import server/http { Request, Response, Staff }
import server/sheets
import server/verbs { Verbs }
import ./catalog { Catalog, Glossary }
import ./comparisons { Loss }
import ./cpu { Cpu, Feature, Features }
import ./pool { Outlook }
import ./reports { Mask }
import ./state { database, State }

pub fn add_routes(edit router: http.Router<Text>) {
  router.with(comparisons.route_options, group => {
    group.read("GET /hosts/:name/comparison.csv", download)
  })
}

data Row {
  kind: Text,
  name: Text,
  baseline: Text = "",
  host: Text = "",
  new_baseline: Text = "",
  change: Text,
  lost_features: Text = "",
  lost_limits: Text = "",
}

data Sheet {
  verdict: Row,
  limits: List<Row>,
  leaves: List<Row>,
  features: List<Row>,
  guests: List<Row>,
  models: List<Row>,
}

fn download(_: Staff<Text>, request: Request, name: Str) -> Response {
  database.read(request, state => {
    sheet = sheet_of(state, name)

    // :words keeps a spreadsheet from reading a name such as 007 as a number.
    var writer = csv.Writer.for_people(',', [
      :general,
      :words,
      :general,
      :general,
      :general,
      :general,
      :words,
      :words,
    ])
    writer.write_row([
      "kind", "name", "baseline", "host", "new_baseline", "change", "lost_features", "lost_limits",
    ])
    write_rows(edit writer, [sheet.verdict] + sheet.limits + sheet.leaves + sheet.features)
    write_rows(edit writer, sheet.guests)
    write_rows(edit writer, sheet.models)
    sheets.download("{name}-comparison.csv", writer)
  })
}

fn write_rows(edit writer: csv.Writer, rows: [Row]) {
  for row in rows {
    writer.write_row([
      row.kind,
      row.name,
      row.baseline,
      row.host,
      row.new_baseline,
      row.change,
      row.lost_features,
      row.lost_limits,
    ])
  }
}

fn sheet_of(state: State, name: Str) -> Sheet {
  claim succeeds == pool.has_outlook(state, name)
  claim if succeeds and state.has_no_stale_tally() {
    any outlook: Outlook {
      outlook.is_true_of(state, name) and result.shows(state, name, outlook)
    }
  }

  outlook = pool.outlook(state, name)
  glossary = Glossary(state.catalog)
  verdict = if outlook.stranded.is_empty() { "admissible" } else { "refused" }
  Sheet {
    verdict: Row { kind: "host", name, change: verdict },
    limits: state.catalog.limits.keys().map(limit => limit_row(outlook, limit)),
    leaves: state.catalog.leaves.keys().map(leaf => leaf_row(outlook, leaf)),
    features: compared_features(outlook, state.catalog)
      .list()
      .map(feature => feature_row(outlook, feature, glossary)),
    guests: comparisons.stranded_guests(state, outlook, glossary)
      .map(loss => loss_row("guest", loss)),
    models: comparisons.stranded_models(state, outlook, glossary)
      .map(loss => loss_row("model", loss)),
  }
}

// The features of configured leaves that the baseline or the host has.
fn compared_features(outlook: Outlook, configured: Catalog) -> Features {
  claim are_compared(result, outlook, configured)

  var compared = Features {}
  for leaf, _ in configured.leaves {
    invariant every feature: Feature {
      compared.has(feature)
        == (configured.leaves.has(feature.leaf)
          and not _rest.has(feature.leaf)
          and (outlook.before.features.has(feature) or outlook.host.features.has(feature)))
    }

    compared.set_mask(leaf, outlook.before.features.mask(leaf) | outlook.host.features.mask(leaf))
  }

  compared
}

fn limit_row(outlook: Outlook, limit: Str) -> Row {
  claim result.shows_limit(outlook, limit)

  change = if outlook.after.limit(limit) < outlook.before.limit(limit) { "lowered" } else { "" }
  value_row(outlook, "limit", limit, change, side => "{side.limit(limit)}")
}

fn leaf_row(outlook: Outlook, leaf: Str) -> Row {
  claim result.shows_leaf(outlook, leaf)

  lost = outlook.before.features.mask(leaf) & ~outlook.after.features.mask(leaf)
  change = if lost != 0 { "reduced" } else { "" }
  value_row(outlook, "leaf", leaf, change, side => Mask { bits: side.features.mask(leaf) }.text())
}

fn feature_row(outlook: Outlook, feature: Feature, glossary: Glossary) -> Row {
  claim every configured: Catalog {
    if glossary.is_for(configured) { result.shows_feature(outlook, feature, configured) }
  }

  is_lost = outlook.before.features.has(feature) and not outlook.after.features.has(feature)
  value_row(outlook, "feature", glossary.name(feature), if is_lost { "lost" } else { "" }, side => {
    if side.features.has(feature) { "yes" } else { "no" }
  })
}

// An empty pool has no baseline, so that cell is blank.
fn value_row(outlook: Outlook, kind: Str, name: Str, change: Str, cell_of: fn(Cpu) -> Text) -> Row {
  Row {
    kind,
    name,
    baseline: if outlook.is_first_host { "" } else { cell_of(outlook.before) },
    host: cell_of(outlook.host),
    new_baseline: cell_of(outlook.after),
    change,
  }
}

fn loss_row(kind: Str, loss: Loss) -> Row {
  claim result.shows_loss(kind, loss)

  Row {
    kind,
    name: loss.name,
    change: "stranded",
    lost_features: lost_features_of(loss),
    lost_limits: lost_limits_of(loss),
  }
}

fn lost_features_of(loss: Loss) -> Text {
  shown = loss.lost_features.join(" ")
  more = loss.lost_count - loss.lost_features.size
  if more > 0 { "{shown} (and {more} more)" } else { shown }
}

fn lost_limits_of(loss: Loss) -> Text { loss.lost_limits.join(" ") }

// There's a row for each limit, each leaf, each feature that's compared, and each stranded guest
// and model.
spec fn Sheet.shows(self, state: State, name: Text, outlook: Outlook) -> Bool {
  (limits, leaves) = (state.catalog.limits.keys(), state.catalog.leaves.keys())
  @verdict.kind == "host"
    and @verdict.name == name
    and @verdict.change == (if outlook.stranded.is_empty() { "admissible" } else { "refused" })
    and @limits.size == limits.size
    and (every at, row in @limits { row.shows_limit(outlook, limits[at]) })
    and @leaves.size == leaves.size
    and (every at, row in @leaves { row.shows_leaf(outlook, leaves[at]) })
    and (any compared: Features {
      are_compared(compared, outlook, state.catalog)
        and @features.size == compared.in_order().size
        and every at, row in @features {
          row.shows_feature(outlook, compared.in_order()[at], state.catalog)
        }
    })
    and (any losses: List<Loss> {
      comparisons.lists_guests(losses, state, outlook) and show_losses(@guests, "guest", losses)
    })
    and any losses: List<Loss> {
      comparisons.lists_models(losses, state, outlook) and show_losses(@models, "model", losses)
    }
}

spec fn show_losses(rows: [Row], kind: Text, losses: [Loss]) -> Bool {
  rows.size == losses.size and every at, row in rows { row.shows_loss(kind, losses[at]) }
}

spec fn are_compared(compared: Features, outlook: Outlook, configured: Catalog) -> Bool {
  every feature: Feature {
    compared.has(feature)
      == (configured.leaves.has(feature.leaf)
        and (outlook.before.features.has(feature) or outlook.host.features.has(feature)))
  }
}

spec fn Row.shows_values(self, outlook: Outlook, cell_of: fn(Cpu) -> [u8]) -> Bool {
  (if outlook.is_first_host { @baseline == "" } else { @baseline.bytes == cell_of(outlook.before) })
    and @host.bytes == cell_of(outlook.host)
    and @new_baseline.bytes == cell_of(outlook.after)
}

spec fn Row.shows_limit(self, outlook: Outlook, limit: Text) -> Bool {
  @kind == "limit"
    and @name == limit
    and @shows_values(outlook, side => signed_decimal(side.limit(limit)))
    and @change
      == if outlook.after.limit(limit) < outlook.before.limit(limit) { "lowered" } else { "" }
}

spec fn Row.shows_leaf(self, outlook: Outlook, leaf: Text) -> Bool {
  lost = outlook.before.features.mask(leaf) & ~outlook.after.features.mask(leaf)
  @kind == "leaf"
    and @name == leaf
    and @shows_values(outlook, side => Mask { bits: side.features.mask(leaf) }.text().bytes)
    and @change == if lost != 0 { "reduced" } else { "" }
}

spec fn Row.shows_feature(self, outlook: Outlook, feature: Feature, configured: Catalog) -> Bool {
  is_lost = outlook.before.features.has(feature) and not outlook.after.features.has(feature)
  @kind == "feature"
    and configured.is_name_of(@name, feature)
    and @shows_values(outlook, side => if side.features.has(feature) {
      "yes".bytes
    } else {
      "no".bytes
    })
    and @change == if is_lost { "lost" } else { "" }
}

// This leaves out how the names of its lost features and limits are joined.
spec fn Row.shows_loss(self, kind: Text, loss: Loss) -> Bool {
  @kind == kind
    and @name == loss.name
    and @change == "stranded"
    and @lost_features == lost_features_of(loss)
    and @lost_limits == lost_limits_of(loss)
}
