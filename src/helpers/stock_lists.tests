// Makes stock lists from their rows, and has the rows that several tests import.
import calls
import ../../share/import_limits { max_bytes }
import ../import_preview { Preview }
import ../stock_list { StockList }

pub const usual_header = "title,author,genre,isbn,series,number"

// Reads these rows under the usual header, so that the first is row 2.
pub fn list_of(rows: Str) -> StockList { stock_list.read("{usual_header}\n{rows}") }

pub fn upload(bytes: [u8]) -> calls.Upload<max_bytes> {
  calls.Upload { client_file_name: "stock.csv", client_content_type: "text/csv", bytes }
}

pub fn upload_of(rows: Str) -> calls.Upload<max_bytes> { upload("{usual_header}\n{rows}") }

// New books, new series, books that gain something, and skipped rows.
pub fn counts(preview: Preview) -> (Int, Int, Int, Int) {
  (preview.new_books, preview.new_series, preview.gaining_books, preview.skipped.size)
}

// A series that's out of order, with two editions of its first book.
pub const cromwell_rows = """
  The Mirror and the Light,Hilary Mantel,Fiction,9780007480999,Thomas Cromwell,3
  Wolf Hall,Hilary Mantel,fiction,9780007230181,Thomas Cromwell,1
  Bring Up the Bodies,Hilary Mantel,Fiction,,thomas cromwell,2
  WOLF HALL,Hilary Mantel,Fiction,0007230206,Thomas Cromwell,1
  """

pub const austen_rows =
  "Emma,Jane Austen,Romance,9780141439587,,\nPersuasion,Jane Austen,Romance,,,"

// After `austen_rows`, all but the last are skipped.
pub const faulty_rows = """
  Persuasion,Jane Austen,Romance,9780141439587,,
  Piranesi,Susanna Clarke,Fantasy,9781526622427,,
  Salt Fat Acid Heat,Samin Nosrat,Cookery,,,
  Beowulf,,Poetry,,,
  Dune,Frank Herbert,Science fiction,,Dune,
  Piranesi,Susanna Clarke,Fantasy,,,
  """

// In `sample.earthsea_state`, all but the first two are skipped.
pub const earthsea_rows = """
  The Tombs of Atuan,Le Guin,Fantasy,,Earthsea,2
  The Farthest Shore,Le Guin,Fantasy,,Earthsea,3
  The Other Wind,Le Guin,Fantasy,,Earthsea,3
  Tehanu,Le Guin,Fantasy,,Earthsea,4
  Tales from Earthsea,Le Guin,Fantasy,,Earthsea,5
  Dune Messiah,Frank Herbert,Science fiction,,Dune,2
  """
