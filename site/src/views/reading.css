.case-link {
  display: inline;
  padding: 0;
  background: none;
  color: inherit;
  font: inherit;
  font-style: italic;
  text-align: left;
  text-decoration: underline color-mix(in srgb, currentColor 28%, transparent) 1px;
  text-underline-offset: 0.18em;
  cursor: pointer;
}

.case-link:hover { text-decoration-color: currentColor }
