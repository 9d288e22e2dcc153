.timeline {
  position: relative;
  height: 2.125em;
  border-radius: 6px;
  background: color-mix(in srgb, currentColor 7%, transparent);
  print-color-adjust: exact;
}

.block, .overtime, .needle { position: absolute; inset-block: 0 }

.block {
  container-type: inline-size;
  display: grid;
  align-items: center;
  clip-path: inset(0 1px 0 0 round min(5px, 0.4vw));
}

.block:focus-visible { outline: 3px solid var(--foreground); outline-offset: -3px }

.block span {
  overflow: hidden;
  padding-inline: 2px;
  font-size: 0.8em;
  font-weight: 600;
  text-align: center;
  text-overflow: ellipsis;
  white-space: nowrap;
}

.spoken { background: var(--kind); color: var(--card) }
.expected { background: color-mix(in srgb, var(--kind) 24%, var(--card)); color: var(--foreground) }

.needle {
  inset-block: -4px;
  width: 2px;
  margin-left: -2px;
  border-radius: 2px;
  background: currentColor;
}

.overtime {
  right: 0;
  border-left: 2px solid var(--destructive);
  background: repeating-linear-gradient(135deg, #d3362840 0 3px, transparent 3px 8px);
  pointer-events: none;
}

.timeline:has(.topic-end) { margin-bottom: 0.9em }

/* The mark is this box's right edge, and the topic's name is under the strip, beside it. */
.topic-end {
  position: absolute;
  inset-block: 0 -1.2em;
  display: grid;
  align-items: end;
  box-shadow: 1px 0 var(--muted-foreground), inset -1px 0 var(--muted-foreground);
  pointer-events: none;
}

.topic-end span {
  overflow: hidden;
  margin-inline: 0.4em;
  color: var(--muted-foreground);
  font-size: 0.8em;
  line-height: 1.3;
  text-align: right;
  text-overflow: ellipsis;
  white-space: nowrap;
}

@container (max-width: 2.25rem) {
  .block span { display: none }
}
