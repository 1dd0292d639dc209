<svg xmlns="http://www.w3.org/2000/svg" viewBox="0 0 32 32">
  <rect width="32" height="32" rx="7" fill="#1f6b57"/>
  <path d="M11 5q1 12-6 20q-1-11 6-20zM19 6q1 12-6 21q-1-12 6-21zM27 7q1 12-6 20q-1-11 6-20z" fill="#fbf8ee"/>
</svg>
