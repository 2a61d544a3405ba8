{
  "text: This changed to “{text}” while you were editing.": "This changed while you were editing, to: \u2068{text}"
}
