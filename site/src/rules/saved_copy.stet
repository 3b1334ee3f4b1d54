// Reads an episode from a file, which may have been damaged or edited since the page wrote it.
import json
import ./episode { Episode }

pub fn read_copy(text: Str) -> Episode? { json.try_decode<Episode>(text) }
