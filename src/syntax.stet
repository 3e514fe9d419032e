// Reads the text that describes a document's rules. README.md shows the language.

import scan
import ./pattern { KindId, Pattern, optional }

// Text is the first kind, so that a pattern can treat it as it does any other child.
pub const text_kind: KindId = 0

// What the rules say about one kind of block.
pub data Declaration {
  name: Text,
  content: Pattern = :empty,
  styles: List<Text> = [],
  is_sealed: Bool = false,
  // A firm block is sealed, and is also the last thing to be unwrapped.
  is_firm: Bool = false,
  // Only a blend heeds these. A plain block is ordinary text, and a series is a list of entries.
  is_plain: Bool = false,
  is_series: Bool = false,
}

// The kinds are in the order in which the text first mentions them.
pub data Description { kinds: List<Declaration>, root: KindId }

// A mistake in the text of the rules. Lines and columns count from 1.
pub data RulesError { line: Int, column: Int, message: Text }

RulesError is Shown {
  fn text(self) -> Text { "line {@line}, column {@column}: {@message}" }
}

const name_letters = ascii_set_where(c => c is 'a'..='z' | 'A'..='Z' | '0'..='9' | '_' | '-')

type Name { text: Text, offset: Size }

type Parser {
  input: scan.Scanner,
  kinds: List<Declaration> = [Declaration { name: "text" }],
  block_ids: Map<Text, KindId> = Map(),
  // `text` matches a whole run of spans, since a paste or a change of style can divide one.
  groups: Map<Text, Pattern> = Map.of_pairs([("text", Pattern.one_or_more(:one(text_kind)))]),
  // The first mention of each block that hasn't been declared yet.
  undeclared: List<Name> = [],
  styles: List<Text> = [],
  root: KindId? = none,
}

pub fn parse(source: Str) -> Description fails RulesError {
  var parser = Parser { input: scan.new(source, scan.Comments { line: "#" }) }
  parser.read_description() catch e {
    fail RulesError { line: e.line, column: e.column, message: e.message }
  }
}

fn Parser.read_description(edit self) -> Description {
  while @input.skip_to_token() is not none {
    @read_statement()
    @input.expect_token(";")
  }

  if @undeclared.first() is some(name) { fail @error_about(name, "is never declared") }
  root = @root else fail @input.error("no block is declared as the root")
  Description { kinds: @kinds, root }
}

fn Parser.read_statement(edit self) {
  keyword = @read_name()
  match keyword.text {
    "styles" => while @is_at_name() { @styles.push_unique(@read_name().text) }
    "group" => @read_group()
    "block" => _ = @read_block(is_sealed: false)
    "plain" => _ = @read_block(is_sealed: false, is_plain: true)
    "series" => _ = @read_block(is_sealed: false, is_series: true)
    "sealed" => _ = @read_block(is_sealed: true)
    "firm" => _ = @read_block(is_sealed: true, is_firm: true)
    "root" if @root is none => @root = @read_block(is_sealed: true)
    "root" => fail @error_about(keyword, "is declared twice")
    else => fail @error_about(
      keyword,
      "isn't one of styles, group, root, block, plain, series, sealed or firm",
    )
  }
}

fn Parser.read_group(edit self) {
  name = @read_name()
  @input.expect_token("=")
  content = @read_choice()
  if @is_declared(name) { fail @error_about(name, "is declared twice") }
  if @block_ids.has(name.text) {
    fail @error_about(name, "is used before its group is declared")
  }

  @groups[name.text] = content
}

fn Parser.read_block(
  edit self,
  is_sealed: Bool,
  is_firm: Bool = false,
  is_plain: Bool = false,
  is_series: Bool = false,
) -> KindId {
  name = @read_name()
  if @is_declared(name) { fail @error_about(name, "is declared twice") }
  id = @mention_block(name)
  @undeclared.retain(mention => mention.text != name.text)

  content: Pattern = if @input.eat_token("=") { @read_choice() } else { :empty }
  styles = @read_allowed_styles()
  @kinds[id] = Declaration {
    name: name.text,
    content,
    styles,
    is_sealed,
    is_firm,
    is_plain,
    is_series,
  }

  id
}

fn Parser.read_allowed_styles(edit self) -> List<Text> {
  var allowed = List<Text>()
  if not @input.eat_token("[") { return allowed }
  while @is_at_name() {
    style = @read_name()
    if not @styles.has(style.text) { fail @error_about(style, "isn't a declared style") }
    allowed.push(style.text)
  }

  @input.expect_token("]")
  allowed
}

fn Parser.read_choice(edit self) -> Pattern {
  first = @read_sequence()
  if @input.eat_token("|") { :either(first, @read_choice()) } else { first }
}

fn Parser.read_sequence(edit self) -> Pattern {
  first = @read_repetition()
  has_more = @is_at_name() or @input.skip_to_token() == '('
  if has_more { :sequence(first, @read_sequence()) } else { first }
}

fn Parser.read_repetition(edit self) -> Pattern {
  item = @read_item()
  if @input.eat_token("?") { return optional(item) }
  if @input.eat_token("+") { return :one_or_more(item) }
  if @input.eat_token("*") { return optional(:one_or_more(item)) }
  item
}

fn Parser.read_item(edit self) -> Pattern {
  if @input.eat_token("(") {
    inner = @read_choice()
    @input.expect_token(")")
    return inner
  }

  name = @read_name()
  if @groups.get(name.text) is some(group) { return group }
  :one(@mention_block(name))
}

fn Parser.read_name(edit self) -> Name {
  if not @is_at_name() { fail @input.error("expected a name") }
  offset = @input.offset()
  Name { text: @input.eat_word(name_letters), offset }
}

fn Parser.is_at_name(edit self) -> Bool {
  @input.skip_to_token() is some(byte) and name_letters.has(byte)
}

// A block gets its id when it's first mentioned, so that blocks can contain each other.
fn Parser.mention_block(edit self, name: Name) -> KindId {
  if @block_ids.get(name.text) is some(known) { return known }
  id = @kinds.size
  @kinds.push(Declaration { name: name.text })
  @block_ids[name.text] = id
  @undeclared.push(name)
  id
}

fn Parser.is_declared(self, name: Name) -> Bool {
  @groups.has(name.text)
    or (@block_ids.has(name.text) and @undeclared.all(mention => mention.text != name.text))
}

fn Parser.error_about(self, name: Name, problem: Str) -> scan.ParseError {
  @input.error_at(name.offset, "`{name.text}` {problem}")
}
