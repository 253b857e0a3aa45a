// Saves a sheet's two pages, so that no new page is left beside an old one.
import file_changes { PendingFile, SaveOptions }
import io
import system { Disk }

pub data Page { file_name: Text, svg: Text }

// Both pages are written under other names first, so most failures leave the old ones alone. Either
// can still fail to take its name, so the old puzzles are removed before the key takes its own.
pub fn save_pages(path: Path, puzzles: Page, key_page: Page) {
  folder = io.Folder.open_to_edit(path)
  with_draft(folder, puzzles, new_puzzles => with_draft(folder, key_page, new_key => {
    folder.remove(puzzles.file_name)
    new_key.commit()
    new_puzzles.commit()
  }))
}

fn with_draft(folder: io.Folder, page: Page, finish: fn(PendingFile) fails io.Error) {
  options = SaveOptions { mode: 0o666 }
  file_changes.with_uncommitted_file_in(folder, page.file_name, options, draft => {
    if Disk.write_at(draft.file, 0, page.svg) is :failed(reason) {
      fail folder.error(page.file_name, reason)
    }

    if Disk.sync(draft.file, false) is :failed(reason) { fail folder.error(page.file_name, reason) }
    finish(draft)
  })
}
