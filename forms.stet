// The forms in which one segment can be shown.
import ./phrase { Phrase }

pub data Forms { priority: Int, full: Phrase }
