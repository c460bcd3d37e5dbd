// What the whole text of a report or a sifting promises. Each table of texts stands for any `show`.
part of proved

pub fn no_value_breaks_a_reports_lines(report: Report<Int>, texts: Map<Int, Text>) -> Text {
  claim has_lines(result, report_line_count(report.findings, report.suspects.size))

  report.describe(value => texts.get(value) else "")
}

pub fn no_value_breaks_a_siftings_lines(sifting: Sifting<Int>, texts: Map<Int, Text>) -> Text {
  claim has_lines(result, sifting_line_count(sifting.set_aside, sifting.trusted_aside.size))

  sifting.describe(value => texts.get(value) else "")
}

// Sifts the samples, and puts that into words.
pub fn trusted_losses_are_told(
  functions: Functions,
  samples: [Int],
  weakest: OrderKind,
  texts: Map<Int, Text>,
) -> (Sifting<Int>, Text) {
  // A trusted sample is never lost without a word.
  claim every sample, value in samples {
    if functions.trust(value) and not result.0.kept.has(sample) {
      result.1.contains("\n\nTrusted, but set aside:\n")
    }
  }

  sifting = functions.sift(samples, weakest)
  text = sifting.describe(value => texts.get(value) else "")
  (sifting, text)
}
