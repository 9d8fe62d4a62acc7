span {
  display: inline-block;
  flex: none;
  width: 0.85em;
  height: 0.85em;
  border-radius: 50%;
  box-shadow: 0 0 0 1px color-mix(in srgb, var(--foreground) 30%, transparent);
}
