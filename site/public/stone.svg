<svg xmlns="http://www.w3.org/2000/svg" viewBox="0 0 32 32"><rect width="32" height="32" rx="8" fill="#2f5d46"/><path d="M9 24V13a7 7 0 0 1 14 0v11h2v2H7v-2z" fill="#f8f6ef"/><path d="M16 12a2.5 2.5 0 0 1 1.2 4.7L18 21h-4l.8-4.3A2.5 2.5 0 0 1 16 12z" fill="#2f5d46"/></svg>
