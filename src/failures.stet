// The ways in which a command can end without doing its work. main.stet gives each an exit code.

// The command won't go on until a person has dealt with these.
pub data Refused { reasons: List<Text> }

// An upgrade or a rollback failed after it had begun to move files.
pub data Stopped { reasons: List<Text>, is_undone: Bool }

// A release that the command line names isn't among the releases.
pub data NoSuchRelease { name: Text }
