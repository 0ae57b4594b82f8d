// A browser that won't copy.
pub data RefusingCopier {}

pub RefusingCopier is Copier {
  fn write(self, _text: Str) -> Copier.write { :refused }
}
