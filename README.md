# catchup

A periodic job runner for Linux machines that are often off. It remembers each due time on disk, and
decides what to repeat, combine or skip after downtime.
