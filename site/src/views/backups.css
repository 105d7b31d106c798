/* The look cuts a list's lines short, and on a phone these need two. */
.list :global(small) { white-space: normal }
