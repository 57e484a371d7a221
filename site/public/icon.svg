<svg xmlns="http://www.w3.org/2000/svg" viewBox="0 0 80 80"><rect width="80" height="80" rx="16" fill="#2a0f2b"/><path d="M10 64C36 64 56 52 56 32C56 20 48 14 40 14C32 14 24 20 24 32C24 52 44 64 70 64" fill="none" stroke="#f3cd7a" stroke-width="8" stroke-linecap="round"/></svg>
