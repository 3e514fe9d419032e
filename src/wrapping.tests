import ./notation { compiled }
import ./syntax { text_kind }

fn chains_around_text(source: Str) -> List<Text> {
  rules = compiled(source)
  rules.chains[text_kind].map(chain => chain.map(id => rules.kinds[id].name).join(" "))
}

test "each wrapper has its shortest chain, even if blocks contain each other" {
  expect chains_around_text("root list = item+; block item = (list | line)+; block line = text;")
    == ["line", "item line", "list item line"]
}

test "a longer chain is kept if the shortest needs more children" {
  source = """
    root page = credit | quote;
    block credit = text image;
    block quote = line;
    block line = text;
    block image;
    """
  expect chains_around_text(source)
    == ["line", "quote line", "page quote line", "credit", "page credit"]
}

test "a block that can't begin with a node doesn't wrap it" {
  expect chains_around_text("root figure = image text; block image;").is_empty()
}

test "a block wraps a node that empty blocks have to come before" {
  expect chains_around_text("root card = top text; block top = image*; block image;") == ["card"]
}

test "a longer chain is kept if empty blocks can complete it, but not the shortest" {
  source = """
    root page = text image | card;
    block card = text footer;
    block footer = image*;
    block image;
    """
  expect chains_around_text(source) == ["page", "card", "page card"]
}
