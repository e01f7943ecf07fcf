#!/bin/sh
# Uses the package from another project, which proves some of its claims again for its own types.
set -eu

package=$PWD
project=$(mktemp -d)
trap 'rm -rf "$project"' EXIT
cd "$project"
mkdir src
cp "$package/package.stet" .
stet add "$package" scope/forkstream

# Proves and runs the program on standard input, which should print the given lines.
expect_output() {
  cat > src/main.stet
  stet prove --thorough
  stet run src/main.stet > printed
  printf '%s\n' "$@" | diff - printed
}

# Prints the README's example with the given number, counting from 1.
example() {
  awk -v wanted="$1" '/^```/ { inside = /stet/ && ++count == wanted; next } inside' \
    "$package/README.md"
}

example 1 | expect_output 'item 2' 'item 1' 'item 2' 'item 3' 'item 1' 'item 1' 'item 2 and item 3'
example 2 | expect_output 'archived 1' 'archived 2' 'missed 2' 'drew 3'
example 3 | expect_output include red

# Three streams from the README's `words_of` each refuse the others' readers, and then read on.
{
  example 3 | sed '/^fn main/,$d'
  cat <<'END'
fn main() {
  var last_id = 0
  var (a, a_reader) = words_of("a", edit last_id)
  var (b, b_reader) = words_of("b", edit last_id)
  var (c, c_reader) = words_of("c", edit last_id)
  read_with(edit a, [b_reader, c_reader, a_reader, a_reader])
  read_with(edit b, [a_reader, c_reader, b_reader, b_reader])
  read_with(edit c, [a_reader, b_reader, c_reader, c_reader])
}

fn read_with(edit stream: Stream<WordParts, Str>, readers: [Reader<WordParts, Str>]) {
  for reader in readers {
    Console.print((stream.next(reader, next_word) else "end") catch refusal { refusal.name })
  }
}
END
} | expect_output \
  wrong_stream wrong_stream a end \
  wrong_stream wrong_stream b end \
  wrong_stream wrong_stream c end

expect_output 3 '1 2' '0 0' '0 true' '2 2 2' 3 1 '2 3' 3 <<'END'
// A user's program, with types that the package's own proofs never see. One stream is the source of
// another, so its fetch can fail with a Refusal as well as with a failure of its own. It makes every
// call that there is, so each loop that a user can reach has to be proved to end.
must terminate

import scope/forkstream { Reader, Stream }

data Reading { label: Text, value: F64 }
data Unplugged {}

type Readings { stream: Stream<List<F64>, Reading>, reader: Reader<List<F64>, Reading> }

fn sample(edit values: List<F64>) -> Reading? {
  value = try values.pop()
  if value < 0.0 { fail Unplugged {} }
  Reading { label: "{value}", value }
}

fn next_label(edit readings: Readings) -> Text? {
  (try readings.stream.next(readings.reader, sample)).label
}

fn main() {
  var (inner, inner_reader) = Stream<List<F64>, Reading>.new([3.0, 2.0, 1.0], id: 1)
  inner.set_limit(3)
  Console.print("{inner.limit() else 0}")
  start = inner.mark(inner_reader)
  _ = inner.peek(inner_reader, sample, 1)
  Console.print(inner.next_batch(inner_reader, sample, 2).map(reading => reading.label).join(" "))
  inner.rewind(inner_reader, start)
  Console.print("{inner.position(inner_reader)} {inner.mark_position(start)}")
  inner.release(inner.fork(inner.fork_at(start)))
  lossy = inner.fork_lossy(inner_reader)
  is_first = inner.blockers().first() is some(:reader(first)) and first == inner_reader
  Console.print("{inner.catch_up(lossy)} {is_first}")
  inner.release(lossy)
  inner.release_mark(start)
  Console.print("{inner.pulled_count()} {inner.buffered_count()} {inner.handle_count()}")

  var (labels, reader) =
    Stream<Readings, Text>.new(Readings { stream: inner, reader: inner_reader }, id: 2)
  Console.print(labels.peek(reader, next_label, 2) else "the end")
  Console.print(labels.next(reader, next_label) else "the end")
  (readings, unread) = labels.into_parts()
  Console.print(unread.join(" "))
  Console.print("{(take readings.stream).into_parts().1.size}")
}
END

expect_output 'b' 'a' 'b c' 'true true' <<'END'
// Its source and its items borrow. Its handles can be compared, though its source can't.
must terminate

import scope/forkstream { Stream }

fn next_word(edit words: WordParts) -> Str? { words.next() }

fn main() {
  var (stream, reader) = Stream<WordParts, Str>.new("a b c".words(), id: 1)
  start = stream.mark(reader)
  Console.print(stream.peek(reader, next_word, 1) else "the end")
  Console.print(stream.next(reader, next_word) else "the end")
  Console.print(stream.next_batch(reader, next_word, 5).join(" "))
  stream.rewind(reader, start)
  [:reader(first), :mark(second)] = stream.blockers() else panic("both are at the start")
  Console.print("{first == reader} {second == start}")
  stream.release(stream.fork(stream.fork_at(start)))
  stream.release_mark(start)
}
END

# The README says which rule about panics a user's program can have.
reader_program() {
  cat <<END
$1

import scope/forkstream { Stream }

fn main() {
  var (stream, reader) = Stream<Int, Int>.new(7, id: 1)
  Console.print("{stream.next(reader, (edit source) => some(source)) else 0}")
}
END
}

reader_program 'must only panic explicitly' | expect_output 7
reader_program 'must not panic' > src/main.stet
if stet prove --thorough > report 2>&1 || ! grep -q '`next` may panic' report; then
  echo "expected the program that must not panic to be rejected, as the README says"
  cat report
  exit 1
fi

# A program with the given line should be refused with the given error code.
expect_error() {
  cat > src/main.stet <<END
import scope/forkstream { Stream }

fn main() {
  var (stream, reader) = Stream<Int, Int>.new(0, id: 1)
  $2
  Console.print("{stream.position(reader)}")
}
END
  if stet check > report 2>&1 || ! grep -q "error: $1:" report; then
    echo "expected the error $1 for: $2"
    cat report
    exit 1
  fi
}

# A stream without an id, which couldn't tell another stream's handles from its own. With an id, the
# same call compiles and runs.
expect_error arg-count '_ = Stream<Int, Int>.new(0)'
expect_output 0 <<'END'
import scope/forkstream { Stream }

fn main() {
  (stream, reader) = Stream<Int, Int>.new(0, id: 1)
  Console.print("{stream.position(reader)}")
}
END

# A handle from a stream of another type, and a mark in place of a reader.
expect_error type-mismatch 'stream.release(Stream<Int, Text>.new(0, id: 1).1)'
expect_error type-mismatch 'stream.release(stream.mark(reader))'

# Each of these would let an item be pulled twice or skipped, or an exhausted source be asked again.
expect_error unmet-trait '_ = (copy stream).into_parts()'
expect_error use-after-move '_ = stream.into_parts()'
expect_error private-field 'stream.source += 1'
expect_error private-field 'stream.is_exhausted = false'

# A stream that borrows a text would otherwise read memory that has moved.
expect_error borrow-conflict 'var text = "a b".repeat(2)
  var (words, at) = Stream<WordParts, Str>.new(text.words(), id: 1)
  text.add(" c")
  _ = words.next(at, (edit parts) => parts.next())'
