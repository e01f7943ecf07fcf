// Tells an assignment such as "a , b = pair" from a command such as "print a b". The "=" can come
// after any number of words, so the parser tries an assignment, and goes back if it isn't one.
import forkstream { Reader, Stream }

// The source: words that are gone once they've been read.
type Words = Deque<Text>

fn next_word(edit words: Words) -> Text? { words.pop_front() }

// A parser is easier to write if it keeps the stream and its reader together.
type Parser { stream: Stream<Words, Text>, reader: Reader<Words, Text> }

fn Parser.next(edit self) -> Text? { @stream.next(@reader, next_word) }

fn Parser.accept(edit self, word: Str) -> Bool {
  if @stream.peek(@reader, next_word) != word { return false }
  _ = @next()
  true
}

fn Parser.assignment(edit self) -> Text? {
  var names: List<Text> = [try @next()]
  while @accept(",") { names.push(try @next()) }
  if not @accept("=") { return none }
  "assign {try @next()} to {names.join(" and ")}"
}

fn Parser.command(edit self) -> Text? {
  name = try @next()
  var arguments = List<Text>()
  while @next() is some(word) {
    if word is "," | "=" { return none }
    arguments.push(word)
  }

  "run {name} with {arguments.join(" and ")}"
}

fn Parser.statement(edit self) -> Text? {
  start = @stream.mark(@reader)
  assignment = @assignment()
  if assignment is none { @stream.rewind(@reader, start) }

  // Otherwise the mark would keep every later word in memory.
  @stream.release_mark(start)
  assignment else @command()
}

pub fn describe(line: Str) -> Text {
  words = Deque.of(line.words().map(word => Text(word)))

  // Every line can have the same id, since no handle outlives this call.
  (stream, reader) = Stream<Words, Text>.new(words, id: 1)
  var parser = Parser { stream, reader }
  parser.statement() else "not a statement"
}
