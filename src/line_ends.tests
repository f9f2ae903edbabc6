import scan
import ./fixtures { catalog_of }
import ./parser

test "every kind of line end becomes one LF" {
  expect normalize("a\nb\r\nc\rd\r\r\ne") == "a\nb\nc\nd\n\ne"
}

test "respelling only changes a CR that follows a # and doesn't end its line" {
  expect respell("a\rb # c\rd\r\r\ne\r;") == "a\rb # c d \r\ne\r;"
  expect respell("\"#\"\r;") == "\"#\" ;"
}

test "no stored definition has a CR in quoted text, which respelling could change" {
  known = catalog_of("table t (id text);")
  source = "check c on t: row.id = \"#{each("\r", "\\\r")}\";"
  expect parser.parse_definition(source, known) fails scan.ParseError { .. }
}
