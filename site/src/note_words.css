/* Unlike an isolate, this takes its place in a sentence as a word of its direction would. */
.group { unicode-bidi: embed }

/* A line breaks inside a group only if the group is longer than a line, and then between words. */
.together, .together bdi { display: inline-block }
