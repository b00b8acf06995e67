// What is stored about a test, apart from its bytes.
import server/store
import ./checking/verdict { Verdict }

// `revision` is that of the format that the file was checked against.
pub data Checked { revision: Int, verdict: Verdict }

// `upload` names the bytes, so it changes when a test is replaced. `checked` is private, so that
// nobody can get at a verdict without saying which format it has to be for.
pub type TestFile {
  pub readonly upload: Text,
  pub readonly size: Size,
  pub readonly submitter: Text,
  pub is_hidden: Bool = true,
  checked: Checked?,
}

pub TestFile is store.Row
pub TestFile is Equal

pub fn TestFile.new(upload: Str, size: Size, submitter: Str, take checked: Checked?) -> TestFile {
  TestFile { upload, size, submitter, checked }
}

// Returns none until the file has been checked against this revision of the format.
pub fn TestFile.verdict_for(self, revision: Int?) -> Verdict? {
  claim if result is some(verdict) {
    @checked is some(it) and it.verdict == verdict and revision == it.revision
  }

  claim if @checked is some(it) and revision == it.revision { result is not none }

  checked = try @checked
  if revision == checked.revision { checked.verdict } else { none }
}

// Records what a recheck of `upload` found, given the format's `revision` now. The file or the
// format may have been replaced while it ran.
pub fn TestFile.record(edit self, upload: Str, take checked: Checked, revision: Int?) {
  claim if upload == @upload and revision == (old checked).revision {
    @verdict_for(revision) == (old checked).verdict
  } else {
    self == old self
  }

  if upload == @upload and revision == checked.revision { @checked = checked }
}

pub fn TestFile.differs_only_in_verdict(self, other: TestFile) -> Bool {
  self == TestFile { ..other, checked: @checked }
}

pub fn TestFile.differs_only_in_visibility(self, other: TestFile) -> Bool {
  self == TestFile { ..other, is_hidden: @is_hidden }
}

pub fn TestFile.is_unchecked(self) -> Bool { @checked is none }
