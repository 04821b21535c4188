part of skim

// What a pass through the whole image finds out.
spec fn is_sound_with(bytes: [u8], header: Header, trip: Trip) -> Bool {
  names = section_of(bytes, header.extent(:names))
  images.has_right_checksum(bytes)
    and are_stations(section_of(bytes, header.extent(:junction_stations)), header.station_count)
    and name_lines.are_names(names)
    and not name_lines.starts_with_mark(names)
    and names.line_list().size == header.station_count + header.named_regions
    and max(trip.origin, trip.destination) < header.station_count
    and names.line_list().find(trip.from.bytes) == trip.origin
    and names.line_list().find(trip.to.bytes) == trip.destination
}

proof fn checksum_is_right(bytes: [u8], seen: [u8], trailer: [u8]) {
  require trailer.size == trailer_size, bytes.size == seen.size + trailer_size
  require appears_at(bytes, seen, 0), appears_at(bytes, trailer, seen.size)
  require crc.crc32_of(crc.crc32_of(0, seen), trailer[..12]) == trailer.load_le32(12)
  claim images.has_right_checksum(bytes)
}

proof fn sections_were_seen(bytes: [u8], header: Header, before_names: [u8], names: [u8]) {
  require header.ends_with_names(bytes.size), appears_at(bytes, before_names + names, 0)
  require before_names.size == header.extent(:names).start, names.size == header.extent(:names).size
  claim section_of(bytes, header.extent(:junction_stations))
    == before_names[header.extent(:junction_stations).start..]
  claim section_of(bytes, header.extent(:names)) == names
}

proof fn excerpt_has_same_fare(
  bytes: [u8],
  header: Header,
  records: [Record],
  trip: Trip,
  found: Yen,
) {
  require images.has_magic(bytes), images.header_of(bytes) == header
  require is_sound_with(bytes, header, trip), are_records_of(bytes, records)
  require format.fare(images.excerpt(header, records), trip.origin, trip.destination) == u32(found)
  claim is_fare_in(bytes, trip.from, trip.to, found)

  prove images.is_plainly_sound(bytes)

  (whole, excerpt) = (images.open(bytes), images.excerpt(header, records))

  format.same_fare(excerpt, whole, trip.origin, trip.destination)

  // The regions' names come last, so both stations have the numbers that the pass found.
  prove whole.names.find(trip.from) == trip.origin
  prove whole.names.find(trip.to) == trip.destination
}
