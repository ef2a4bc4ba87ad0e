<svg xmlns="http://www.w3.org/2000/svg" viewBox="0 0 32 32" fill="none"><rect width="32" height="32" rx="6" fill="#1d2b2e"/><g transform="rotate(-14 16 16)"><ellipse cx="16" cy="12" rx="6" ry="8" stroke="#ffd95a" stroke-width="3"/><g stroke="#f6f2e6" stroke-width="2"><circle cx="11" cy="25" r="3"/><circle cx="21" cy="25" r="3"/></g></g></svg>
