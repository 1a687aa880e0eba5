// What an agent says about its host's processor, and the checks that it has to pass.
import error
import json { Json }
import ./catalog { Catalog }
import ./cpu { Cpu, Feature, Features }
import ./names { shortened }

// A leaf's bits, written as "0x" and up to eight hex digits.
pub data Mask { bits: u32 }

pub Mask is Shown {
  fn text(self) -> Text { "0x{@bits.hex(8)}" }
}

pub Mask is FromText {
  misfit = "must be 0x and 1 to 8 hex digits"

  fn read(text: Str) -> Mask? {
    digits = try text.strip_prefix("0x")
    if digits.size > 8 { return none }
    Mask { bits: try u32.of(try digits.parse_digits(16)) }
  }
}

// A processor as it's written in JSON, by an agent or in a reply.
pub data Report is Json { leaves: Map<Text, Mask>, limits: Map<Text, u32> = Map() }

// A report as it came from an agent, with the name of the first other field that it had.
pub data Submission { report: Report, unknown_field: Text? = none }

pub fn of(source: Cpu) -> Report {
  claim describes(result, source)

  leaves = Map.of_pairs(source.features.masks.map((leaf, bits) => (leaf, Mask { bits })))
  Report { leaves, limits: source.limits }
}

// Each case holds the name of the leaf, the limit or the field at fault.
pub type Rejection =
  | unknown_leaf(Text)
  | unknown_limit(Text)
  | limit_too_high(Text)
  | missing_limit(Text)
  | unknown_field(Text)

pub spec fn is_acceptable(sent: Submission, configured: Catalog) -> Bool {
  sent.unknown_field is none and fits(sent.report, configured)
}

// A report may leave out a leaf that its processor doesn't have, but needs every limit.
spec fn fits(report: Report, configured: Catalog) -> Bool {
  (every leaf, _ in report.leaves { configured.leaves.has(leaf) })
    and are_allowed(report.limits, configured)
}

// Whether a report of this processor would be accepted.
pub spec fn is_reportable(host: Cpu, configured: Catalog) -> Bool {
  (every leaf, _ in host.features.masks { configured.leaves.has(leaf) })
    and are_allowed(host.limits, configured)
}

spec fn are_allowed(limits: Map<Text, u32>, configured: Catalog) -> Bool {
  (every name, value in limits {
    configured.limits.get(name) is some(limit) and if limit.max is some(most) { value <= most }
  }) and (every name, _ in configured.limits { limits.has(name) })
}

pub spec fn describes(report: Report, saved: Cpu) -> Bool {
  saved.limits == report.limits and every leaf: Text {
    saved.features.masks.get(leaf) == report.leaves.get(leaf)?.bits
  }
}

// Whether the report shows that some of `known` has gone. It says nothing of a limit that it leaves
// out, or of a leaf that it leaves out and that isn't configured.
pub spec fn shows_loss(report: Report, known: Cpu, configured: Catalog) -> Bool {
  (any feature: Feature {
    known.features.has(feature) and denies(report, feature, configured)
  }) or any name, value in report.limits { value < known.limit(name) }
}

spec fn denies(report: Report, feature: Feature, configured: Catalog) -> Bool {
  if report.leaves.get(feature.leaf) is some(mask) {
    not has_bit32(mask.bits, feature.bit)
  } else {
    configured.leaves.has(feature.leaf)
  }
}

pub fn Report.shows_less_than(self, known: Cpu, configured: Catalog) -> Bool {
  claim result == shows_loss(self, known, configured)

  not @lost_from(known.features, configured).is_empty()
    or known.limits.any((name, saved) => @limits.get(name) is some(value) and value < saved)
}

fn Report.lost_from(self, known: Features, configured: Catalog) -> Features {
  claim every feature: Feature {
    result.has(feature) == (known.has(feature) and denies(self, feature, configured))
  }

  var lost = Features {}
  for leaf, saved in known.masks {
    invariant every feature: Feature {
      lost.has(feature)
        == (known.has(feature)
          and denies(self, feature, configured)
          and not _rest.has(feature.leaf))
    }

    if @leaves.get(leaf) is some(mask) {
      lost.set_mask(leaf, saved & ~mask.bits)
    } else if configured.leaves.has(leaf) {
      lost.set_mask(leaf, saved)
    }
  }

  lost
}

// Fails with a Rejection unless the whole report is accepted.
pub fn Submission.to_cpu(self, configured: Catalog) -> Cpu {
  claim succeeds == is_acceptable(self, configured)
  claim if succeeds { describes(@report, result) }

  if @unknown_field is some(name) { fail Rejection.unknown_field(shortened(name)) }
  @report.to_cpu(configured)
}

fn Report.to_cpu(self, configured: Catalog) -> Cpu {
  claim succeeds == fits(self, configured)
  claim if succeeds { describes(self, result) }

  var masks = Map<Text, u32>()
  for leaf, mask in @leaves {
    invariant every other: Text {
      if not _rest.has(other) { masks.get(other) == @leaves.get(other)?.bits }
    }

    if not configured.leaves.has(leaf) { fail Rejection.unknown_leaf(shortened(leaf)) }
    masks[leaf] = mask.bits
  }

  for name, value in @limits {
    limit = configured.limits.get(name) else fail Rejection.unknown_limit(shortened(name))
    if limit.max is some(most) and value > most { fail Rejection.limit_too_high(name) }
  }

  for name, _ in configured.limits {
    if not @limits.has(name) { fail Rejection.missing_limit(name) }
  }

  Cpu { features: Features { masks }, limits: @limits }
}

pub fn would_accept(saved: Cpu, configured: Catalog) -> Bool {
  claim result == is_reportable(saved, configured)

  _ = of(saved).to_cpu(configured) catch _ { return false }
  true
}

// The processor with every bit, and each limit at the highest value that may be reported.
pub fn best_possible(configured: Catalog) -> Cpu {
  claim is_reportable(result, configured)
  claim every feature: Feature {
    result.features.has(feature) == configured.leaves.has(feature.leaf)
  }

  claim every host: Cpu, name: Text {
    if is_reportable(host, configured) { host.limit(name) <= result.limit(name) }
  }

  var masks = Map<Text, u32>(), limits = Map<Text, u32>()
  for leaf, _ in configured.leaves { masks[leaf] = u32.max_value() }
  for name, limit in configured.limits { limits[name] = limit.max else u32.max_value() }
  Cpu { features: Features { masks }, limits }
}

pub fn Rejection.to_error(self) -> error.Error {
  (failure, field) = match self {
    :unknown_leaf(name) => (
      error.new(422, "The report has a leaf that isn't configured.", code: "unknown_leaf"),
      "leaves.{name}",
    )
    :unknown_limit(name) => (
      error.new(422, "The report has a limit that isn't configured.", code: "unknown_limit"),
      "limits.{name}",
    )
    :limit_too_high(name) => (
      error.new(422, "The report has a limit above its maximum.", code: "limit_too_high"),
      "limits.{name}",
    )
    :missing_limit(name) => (
      error.new(422, "The report lacks a configured limit.", code: "missing_limit"),
      "limits.{name}",
    )
    :unknown_field(name) =>
      (error.new(422, "The report has a field that isn't known.", code: "unknown_field"), name)
  }

  error.with_field(failure, field)
}
