// The pinyin command. Only this module touches files or prints.
part rules

import cli
import io
import system
import ./dictionary
import ./divisions { divides }
import ./encoder
import ./layout
import ./letters { Letter, NotPinyin }
import ./offers
import ./phrases { Limit }
import ./readings { is_read_as }
import ./report
import ./sentences { StrayPunctuation }
import ./word_list
import ./words { Entry, Lesson }

// Builds a typing dictionary from Mandarin lessons, and looks up the words a class has learned.
type Command =
  | build(lists: Lists, Build)  // make a dictionary from CSV or TSV word lists
  | lookup(dictionary: cli.File, pinyin: Text, Lookup)  // offer words for pinyin, best first
  | phrase(dictionary: cli.File, pinyin: Text, Phrase)  // put learned words together, best first
  | readings(dictionary: cli.File, character: Text, Readings)  // list a character's readings

type Lists = List<cli.File> where it.size > 0

data Build {
  out: cli.File,  // the dictionary to write
}

data Lookup {
  lesson: Lesson,  // the lesson that the class has reached
  focus: Lesson?,  // put this lesson's words first, though never initials before a full spelling
}

data Phrase {
  lesson: Lesson,     // the lesson that the class has reached
  focus: Lesson?,     // prefer this lesson's words, after fewest initials and fewest words
  limit: Limit = 10,  // show the best N phrases
}

data Readings {
  lesson: Lesson,  // the lesson that the class has reached
}

Command is cli.Cli
Build is cli.Cli { out as "-o --out" }
Lookup is cli.Cli { lesson as "-l --lesson" }
Phrase is cli.Cli { lesson as "-l --lesson" }
Readings is cli.Cli { lesson as "-l --lesson" }

type Failure { message: Text }

const exit_not_found: u8 = 1
const exit_failed: u8 = 2

// Nothing but `build` changes a file, and its claims say how it may.
claim never uses files except [files.read, build]

fn build(lists: [cli.File], out: cli.File) -> u8 {
  // Nothing but a dictionary is replaced, and only when every list is right.
  claim before io.save(path, _) {
    path == out.path() and may_replace(path) returned true and read_lists returned _
  }

  // Nothing is saved where it would be lost, or mixed with what's printed.
  claim before io.save(path, _) { is_device_or_output(path) returned false }

  claim never uses files except [files.read, io.save]
  claim io.save.calls.size <= 1

  // What's saved holds the words of the lists, and a build that succeeds has saved it.
  claim before io.save(_, file) {
    any read_lists(read) returned listed {
      read == lists and layout.is_file_of(file, words.without_repeats(listed))
    }
  }

  claim if succeeds { io.save returned _ }

  // A dictionary is never replaced by an empty one.
  claim before io.save(_, file) {
    any encoder.encode(saved) returned encoded { encoded == file and not saved.is_empty() }
  }

  // A build never fails once it has replaced the dictionary.
  claim if io.save returned _ { succeeds and result == 0 }

  // A slip such as `-o *.csv` would otherwise cost the teacher a word list.
  if not may_replace(out.path()) {
    fail Failure { message: "{out.text()} isn't a pinyin dictionary, so it won't be replaced" }
  }

  if is_device_or_output(out.path()) {
    reason = "is a device or this command's own output"
    fail Failure { message: "{out.text()} {reason}, so nothing was written: give --out a file" }
  }

  entries = words.without_repeats(read_lists(lists))
  if entries.is_empty() {
    fail Failure { message: "the lists have no words, so nothing was written" }
  }

  file = encoder.encode(entries) catch _ {
    fail Failure { message: "the dictionary would be larger than 4 GiB" }
  }

  io.save(out.path(), file)
  count = entries.size.with_noun("word", "words")
  io.write_stdout("wrote {count} in {file.size.with_commas()} bytes\n") catch e {
    return stop(0, "saved {out.text()}, but couldn't say so: {e.unquoted()}")
  }

  0
}

fn may_replace(path: Path) -> Bool {
  file = io.open(path) catch io.Error { reason: :missing, .. } { return true }
  file.size() == 0 or file.read_exact(0, layout.magic.size) == layout.magic
}

// A dictionary that's saved to one of these may not open. A device doesn't keep it, and a stream
// puts it among whatever else is printed there.
fn is_device_or_output(path: Path) -> Bool {
  // A file that's given by its own name is replaced by a new one, which no stream leads to.
  if io.stat_no_follow(path)?.kind == :file { return false }

  target = io.stat(path) else return false
  target.kind != :file
    or io.is_same_file(path, "/dev/stdout")
    or io.is_same_file(path, "/dev/stderr")
}

// Prints every mistake in every list before it fails.
fn read_lists(lists: [cli.File]) -> List<Entry> {
  claim if succeeds {
    word_list.read_into.calls.size == lists.size
      and every word_list.read_into returned found { found.is_empty() }
  }

  var entries = List<Entry>(), mistake_count = 0
  for list in lists {
    text = io.read_text(list.path()) catch io.Error { reason: :not_utf8, .. } {
      fail Failure { message: "{list.text()} isn't UTF-8 text: save it as \"CSV UTF-8\"" }
    }

    mistakes = word_list.read_into(edit entries, text)
    mistake_count += mistakes.size
    for mistake in mistakes {
      Log.line(system.unquoted_line("{list.text()}:{mistake.line}: {mistake.message}"))
    }
  }

  if mistake_count > 0 {
    count = mistake_count.with_noun("mistake", "mistakes")
    fail Failure { message: "found {count}, so nothing was written" }
  }

  entries
}

fn lookup(source: cli.File, pinyin: Str, lesson: Lesson, focus: Lesson?) -> u8 {
  // What's printed is the whole answer, for this pinyin, this lesson and this focus.
  claim never uses Stdout except [print]
  claim before print(text) {
    any io.read(path, _) returned file {
      path == source.path() and any report.of_offers(ranked) returned table {
        text == table
          and ranked == offers.look_up(dictionary.open(file), letters.parse(pinyin), lesson, focus)
      }
    }
  }

  claim if succeeds {
    any offers.look_up(_, typed, asked, practised) returned ranked {
      typed == letters.parse(pinyin)
        and asked == lesson
        and practised == focus
        and (ranked.is_empty() or print returned _)
    }
  }

  typed = letters.parse(pinyin) catch e { fail Failure { message: "\"{pinyin}\" {e.message}" } }

  file = io.read(source.path())
  ranked = offers.look_up(dictionary.open(file), typed, lesson, focus) catch e {
    fail unreadable(source, e)
  }

  // This reads the same whether or not a later lesson has a match.
  if ranked.is_empty() {
    return stop(exit_not_found, "no word up to lesson {lesson} fits {pinyin}")
  }

  print(report.of_offers(ranked))
  0
}

fn phrase(source: cli.File, pinyin: Str, lesson: Lesson, focus: Lesson?, limit: Limit) -> u8 {
  // Only the words up to this lesson are put together.
  claim before phrases.compose(learned, typed, asked) {
    any io.read(path, _) returned contents {
      path == source.path()
        and learned == phrases.learned_words(dictionary.open(contents).entries(), lesson, focus)
        and typed == sentences.parse(pinyin)
        and asked == limit
    }
  }

  // What's printed is the whole answer.
  claim never uses Stdout except [print]
  claim before print(text) {
    any phrases.compose(_, typed, _) returned answer {
      any report.of_phrases(shown, punctuated) returned table {
        text == table and punctuated == typed and answer is :offered(ranked, _) and shown == ranked
      }
    }
  }

  claim if succeeds {
    any phrases.compose returned answer { answer is :stuck(_) or print returned _ }
  }

  sentence = sentences.parse(pinyin) catch e {
    reason = match e {
      NotPinyin(mistake) => mistake.message
      StrayPunctuation(_) => "has punctuation that doesn't follow a word"
    }

    fail Failure { message: "\"{pinyin}\" {reason}" }
  }

  file = io.read(source.path())
  entries = dictionary.open(file).entries() catch e { fail unreadable(source, e) }
  match phrases.compose(phrases.learned_words(entries, lesson, focus), sentence, limit) {
    :stuck(at) => {
      rest = letters.plain_text(sentence.letters[at..])
      stop(exit_not_found, "no phrase up to lesson {lesson} fits: stuck at \"{rest}\"")
    }
    :offered(ranked, has_more) => {
      print(report.of_phrases(ranked, sentence))
      if has_more { stop(0, "more phrases fit than the {limit} shown") } else { 0 }
    }
  }
}

fn list_readings(source: cli.File, text: Str, lesson: Lesson) -> u8 {
  // What's printed is the whole answer, for this character and this lesson.
  claim never uses Stdout except [print]
  claim before print(printed) {
    any io.read(path, _) returned file {
      path == source.path() and any report.of_readings(uses) returned table {
        printed == table
          and uses == readings.uses_of(
            words.characters_of(text)[0],
            dictionary.open(file).entries(),
            lesson,
          )
      }
    }
  }

  claim if succeeds {
    any readings.uses_of(_, _, asked) returned uses {
      asked == lesson and (uses.is_empty() or print returned _)
    }
  }

  [character] = words.characters_of(text)
    else fail Failure { message: "\"{text}\" isn't one character" }
  file = io.read(source.path())
  entries = dictionary.open(file).entries() catch e { fail unreadable(source, e) }
  found = readings.uses_of(character, entries, lesson)
  if found.is_empty() {
    return stop(exit_not_found, "no word up to lesson {lesson} has {text}")
  }

  print(report.of_readings(found))
  0
}

fn unreadable(source: cli.File, reason: dictionary.Unreadable) -> Failure {
  Failure { message: "{source.text()} {reason.message}" }
}

fn stop(exit_code: u8, message: Str) -> u8 {
  io.report(exit_code, "pinyin: {system.unquoted_line(message)}")
}

fn print(text: Str) { io.with_stdout(add => add(text)) }

fn run(command: Command) -> u8 {
  match command {
    :build(lists, options) => build(lists, options.out)
    :lookup(source, pinyin, options) => lookup(source, pinyin, options.lesson, options.focus)
    :phrase(source, pinyin, options) =>
      phrase(source, pinyin, options.lesson, options.focus, options.limit)
    :readings(source, character, options) => list_readings(source, character, options.lesson)
  }
}

fn main() -> u8 {
  command = cli.read<Command>("pinyin") catch e { return cli.report(e) }
  run(command) catch e {
    message = match e {
      Failure(failure) => failure.message
      io.Error(error) => error.unquoted()
    }

    stop(exit_failed, message)
  }
}
