.progress progress { width: 100% }

.counts {
  display: grid;
  gap: 0.5rem;
}

h3, dl, dd, p { margin: 0 }
h3 { font-size: 0.9rem }

dl {
  display: grid;
  grid-template-columns: repeat(auto-fit, minmax(8.5rem, 1fr));
  gap: 0.5rem 0.75rem;
}

dl > div {
  display: flex;
  flex-direction: column-reverse;
  justify-content: start;
  padding-left: 0.6rem;
  border-left: 0.2rem solid var(--border);
}

dt {
  font-size: 0.85rem;
  font-weight: 400;
}

dd { font: 700 1.35rem/1.2 var(--font-heading) }

.link {
  color: var(--primary-text);
  text-decoration: underline;
  white-space: normal;
  text-align: start;
}

/* A row opens by its finding, so that column, which is the last but one, isn't offered for hiding.
   A data table can only fix its first column, or one of buttons that has no heading. */
.counts + :global(.table-layout [data-column-chooser] + [popover] > label:nth-last-child(2)) {
  display: none;
}
