<svg xmlns="http://www.w3.org/2000/svg" width="96" height="96" viewBox="0 0 96 96">
  <defs>
    <path id="star" d="M0-48 14.06-33.94H33.94V-14.06L48 0 33.94 14.06V33.94H14.06L0 48-14.06 33.94H-33.94V14.06L-48 0-33.94-14.06V-33.94H-14.06Z"/>
  </defs>
  <rect width="96" height="96" fill="#12325e"/>
  <g transform="translate(48 48)" stroke="#efe4cf" stroke-width="1.5">
    <use href="#star" fill="#1d4e89"/>
    <use href="#star" fill="#1f7a6d" transform="rotate(22.5) scale(.62)"/>
    <use href="#star" fill="#d9a441" transform="scale(.28)" stroke-width="4"/>
  </g>
  <path d="M0-9 9 0 0 9-9 0ZM96-9l9 9-9 9-9-9ZM0 87l9 9-9 9-9-9ZM96 87l9 9-9 9-9-9Z" fill="#b5532f" stroke="#efe4cf"/>
</svg>
