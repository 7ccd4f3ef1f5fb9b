// Declares the command line. The comments on these types are the text of `--help`.
import cli
import ./entry { Id, Language }
import ./pair { Number }
import ./workspace { Refusal }

// Publishes guidance in English and French together, or not at all.
pub data Options { folder: cli.File, command: Command }

pub type Command =
  | init  // make an empty workspace
  | save(entry: Text, Save)  // save a new revision of a section, or of term:NAME
  | approve(entry: Text, Approve)  // record that two revisions are equivalent
  | withdraw(entry: Text, Withdraw)  // take back every approval with two numbers
  | retire(entry: Text, Retire)  // leave a section or a term out of editions and the list
  | reinstate(entry: Text)  // undo a retirement
  | history(entry: Text)  // list an entry's pairs, and change nothing
  | publish(Publish)  // switch both languages to the newest ready pairs, or --only one
  | recover  // only finish or discard an interrupted publish
  | status  // show what is live and what is waiting, and change nothing

pub data Save {
  language: Language,    // en or fr
  file: cli.FileOrDash,  // the text, with its title on the first line, or - for standard input
}

pub data Approve {
  english: Number,  // the English revision
  french: Number,   // the French revision
}

pub data Withdraw {
  english: Number,        // the English revision
  french: Number,         // the French revision
  accept_knock_on: Bool,  // go ahead even if other entries would change
}

pub data Retire {
  accept_knock_on: Bool,  // go ahead even if other entries would change
}

pub data Publish {
  accept_loss: Bool,  // go by the approvals that are left, even if a live pair has lost its own
  only: Text?,        // publish just this section or term, and keep the others as readers have them
} where only is none or not accept_loss, "--only can't be given with --accept-loss"

pub Options is cli.Cli { folder as "WORKSPACE", command as "COMMAND" }
pub Save is cli.Cli { language as "LANGUAGE", file as "FILE" }
pub Approve is cli.Cli { english as "--en N", french as "--fr N" }

pub Withdraw is cli.Cli {
  english as "--en N", french as "--fr N", accept_knock_on as "--accept-knock-on"
}

pub Retire is cli.Cli { accept_knock_on as "--accept-knock-on" }
pub Publish is cli.Cli { accept_loss as "--accept-loss", only as "--only ID" }

// A second `--only` is a mistake. Any other option may be repeated, and its last value counts.
pub fn read_options() -> Options {
  claim if succeeds {
    any cli.read<Options>(_, _, _, _, _) returned options { identical(options, result) }
  }

  cli.read<Options>("both", reject_repeats: true) catch e {
    if e.reason is not :repeated or "{e.name}" == "--only" { fail e }
    cli.read<Options>("both")
  }
}

pub fn parse_id(text: Str) -> Id {
  Id.parse(text) else fail Refusal {
    message: "\"{text}\" isn't an id such as fees, 2.1-late-fees or term:dependant",
  }
}
