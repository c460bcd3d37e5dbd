// Why the trusted paragraph can be found in the whole text.
part of sifting_text

proof fn trusted_paragraph_shows(paragraphs: [Text], text: Text) {
  require paragraphs.size > 0, text.starts_with("Trusted, but set aside:\n")
  claim has_trusted_paragraph((paragraphs + [text]).join("\n\n"))

  spec before = paragraphs.join("\n\n")
  prove appears_at(before + "\n\n" + text, "\n\nTrusted, but set aside:\n", before.size)
}
