# fitline

A Stet package that fits prioritised segments of text into one line of a given width.
