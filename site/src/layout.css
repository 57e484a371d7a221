.page { max-width: 82rem; margin-inline: auto; padding: 0 clamp(0.625rem, 2vw, 1.5rem) 2rem }
header { display: flex; align-items: center; gap: 0.25rem; padding-block: 0.625rem }
.logo {
  display: flex;
  align-items: center;
  gap: 0.5rem;
  margin-inline-end: auto;
  color: var(--primary-text);
  font: 700 1.3rem var(--font-heading);
  text-decoration: none;
  white-space: nowrap;
}
