// Saves a build's image, and its backup if it has one. These are a build's only writes.
import file_changes
import io
import ./backup { Backup }

pub fn save_image(out: Path, image: [u8], backup: Backup?) {
  claim never uses files except [
    io.save,
    file_changes.save_by_writer,
    file_changes.Writer.add,
    file_changes.Writer.sync,
  ]

  // Each file gets its own bytes, by an atomic and durable save.
  claim before io.save(path, saved, durable) {
    durable and match backup {
      some(kept) => path == kept.path and saved == kept.bytes
      none => path == out and saved == image
    }
  }

  claim before file_changes.save_by_writer(path, durable, _) {
    backup is not none and path == out and durable
  }

  claim before file_changes.Writer.add(_, added) { added == image }
  claim io.save.calls.size <= 1 and file_changes.save_by_writer.calls.size <= 1
  claim file_changes.Writer.add.calls.size <= 1

  // It succeeds just when the image has been saved, and then so has any backup.
  claim if backup is none { succeeds == (io.save returned _) }
  claim if backup is not none { succeeds == (file_changes.save_by_writer returned _) }
  claim if succeeds { io.save returned _ }

  kept = backup else return io.save(out, image)

  // The new image is on the disk before the backup is touched, so that an image that can't be
  // written doesn't cost the earlier backup. It replaces the old one only once that has been kept.
  file_changes.save_by_writer(out, (edit draft) => {
    claim if succeeds { file_changes.Writer.add returned _ and io.save returned _ }
    claim before io.save(_, _, _) { file_changes.Writer.sync returned _ }

    draft.add(image)
    draft.sync()
    io.save(kept.path, kept.bytes)
  })
}
