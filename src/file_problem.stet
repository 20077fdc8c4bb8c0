// Why a file can't be served, and what its caller and the log are told.
import io
import /share/wire { Refusal }

pub type FileProblem =
  | failed(io.Error)
  | changed
  | over_listed_size(path: Text)  // It holds more than its listed size, as most of procfs's do.
  | stopping                      // The server is shutting down.

pub fn FileProblem.refusal(self) -> Refusal {
  match self {
    :failed(error) => match error.reason {
      :missing | :not_folder | :is_folder | :not_file => :not_found
      :invalid => :bad_name
      :changed => :changed
      :too_many => :busy
      :canceled => :stopping
      else => :unreadable
    }
    :changed => :changed
    :over_listed_size(_) => :unreadable
    :stopping => :stopping
  }
}

// The other refusals say what went wrong by themselves.
pub fn FileProblem.log_if_unreadable(self) {
  match self {
    :failed(error) => if @refusal() is :unreadable { Log.line("couldn't read {error}") }
    :over_listed_size(path) => {
      subject = "{path} (it holds more than its listed size)"
      Log.line("couldn't read {subject}: it's too large")
    }
    :changed | :stopping => {}
  }
}
