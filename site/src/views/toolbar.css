nav { display: flex; align-items: center; border-radius: 10px; background: var(--panel) }
nav span { flex: 1; min-width: 11em; font-weight: 600; text-align: center }
small { margin-right: 4px; color: var(--muted-foreground); font-weight: 400 }
.tools { display: flex; justify-content: space-between }

@media (width < 640px) {
  nav { flex: 1; min-width: 180px }
  nav span { min-width: 0; line-height: 16px }
  .tools { width: 100% }
  .tools button { gap: 4px; padding-inline: 6px }
}

/* The look's larger text for touch screens would push Help out of the window. */
@media (width < 360px) {
  .tools button { padding-inline: 4px; font-size: 14px }
}
