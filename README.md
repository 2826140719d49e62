# patchwork

A Stet package that combines pages, fetched at different times from one ordered source, into one list of items and holes.
